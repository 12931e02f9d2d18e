From li@home.example Tue Oct  6 14:05:00 2026
From: Li Chen <li@home.example>
Date: Tue, 6 Oct 2026 09:05:00 -0500
Subject: Signed consent
MIME-Version: 1.0
Content-Type: multipart/mixed; boundary=scan

--scan
Content-Type: text/plain

The form is attached.

Student: Maya Chen
Consent signed: October 5, 2026
--scan
Content-Type: application/pdf; name=consent.pdf
Content-Transfer-Encoding: base64

JVBERi0xLjQK
--scan--

From office@school.example Tue Oct 13 15:00:00 2026
From: office@school.example
Date: Tue, 13 Oct 2026 10:00:00 -0500
Subject: This week's consents

Student: Ben Okafor
Consent signed: 10/9/2026

Student: Ana Ruiz
Consent signed: 10/12/2026

From ada@home.example Mon Nov  9 18:00:00 2026
From: Ada Okafor <ada@home.example>
Date: Mon, 9 Nov 2026 12:00:00 -0600
Subject: Ben's evaluation

Student: Ben Okafor
Consent withdrawn: 11/9/2026

From office@school.example Mon Dec 14 16:00:00 2026
From: office@school.example
Date: Mon, 14 Dec 2026 10:00:00 -0600
Subject: Updates

Student: Ana Ruiz
Evaluation completed: 12/11/2026
Eligibility meeting: 1/26/2027 at 3:30 PM

Student: Sam Patel
Consent signed: 12/14/2026
Meeting: 1/20/2027
Notice sent: 12/14/2026

From copier@school.example Tue Jan  5 17:00:00 2027
From: copier@school.example
Date: Tue, 5 Jan 2027 11:00:00 -0600
Subject: Scanned document
MIME-Version: 1.0
Content-Type: application/pdf; name=scan0042.pdf
Content-Transfer-Encoding: base64

JVBERi0xLjQK

