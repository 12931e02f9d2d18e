// Takes what the tool needs from one email message. Attachments aren't opened.
import zone { Zone }
import extra/mbox
import extra/mime
import ./calendar { Day }
import ./excerpt
import ./html_text { Converted }
import ./quoting
import ./typed_line { Details }

// `day` is the date on the sender's own clock.
pub data Sent { moment: Moment, day: Day }

pub data Mail {
  sender: Text,
  subject: Text,
  sent: Sent?,
  text: Text,
  set_aside: List<Text> = [],  // lines that seem to be quoted, but may be news
  is_damaged: Bool,
  is_draft_or_deleted: Bool = false,
}

// `local` is the zone of a Date header that names none.
pub fn read(take stored: mbox.Message, local: Zone, details: Details) -> Mail {
  // The mailbox's own flags are never passed over.
  claim if any mbox.Message.take_flags returned flags {
    flags.standard.has(:draft) or flags.standard.has(:deleted)
  } {
    result.is_draft_or_deleted
  }

  flags = stored.take_flags()
  (message, problems) = mime.parse(stored.bytes, mime.Limits {})
  parts = text_parts(message, details)
  texts = parts.map(part => text_of(part, details))
  senders = mime.parse_mailboxes_lossy(message.headers.get("from") else [])
  subject = subject_of(message)
  body = quoting.split(subject, texts.map(converted => converted.text).join("\n"), details)
  Mail {
    sender: excerpt.of(senders.first()?.address else "an unknown sender"),
    subject,
    sent: parse_sent(message.headers, local),
    text: body.own,
    set_aside: body.set_aside,
    is_damaged: not problems.is_empty()
      or not parts.all(is_decodable)
      or texts.any(converted => converted.is_unfinished),
    is_draft_or_deleted: is_draft_or_deleted(flags, stored.bytes),
  }
}

// Some mail programs start a mailbox with a record of their own. The library knows it by a header
// that real mail can have too, so its subject has to agree.
pub fn is_folder_data(stored: mbox.Message) -> Bool {
  stored.is_folder_data()
    and subject_of(mime.parse(stored.bytes, mime.Limits {}).0).ends_with("FOLDER INTERNAL DATA")
}

fn subject_of(message: mime.Part) -> Text { message.headers.get_text("subject") else "" }

// Besides the mailbox's flags, Thunderbird, Outlook and Gmail each have a mark of their own.
fn is_draft_or_deleted(flags: mbox.Flags, bytes: [u8]) -> Bool {
  headers = mime.Headers.parse(bytes)  // Unlike `mime.parse`, this keeps all of a long header.
  flags.standard.has(:draft)
    or flags.standard.has(:deleted)
    or headers.get("x-mozilla-draft-info") is not none
    or headers.get_all("x-unsent").any(value => value.trim() == "1".bytes)
    or headers.get_all("x-gmail-labels").any(value => {
      gmail_labels(mime.decode_header_text(value))
        .any(label => label.lower_ascii() is "draft" | "drafts" | "trash")
    })
}

// A label that has a comma is in double quotes.
fn gmail_labels(header: Str) -> List<Str> {
  var labels = List<Str>(), rest: Str? = header
  while rest?.trim() is some(text) {
    (label, after) = match text.strip_prefix(`"`)?.cut('"') {
      some((quoted, some(more))) => (quoted, some(more))
      else => text.cut(',')
    }

    labels.push(label.trim())
    rest = after
  }

  labels
}

// The plain version is preferred, unless it hides that something was struck out.
fn text_parts(message: mime.Part, details: Details) -> List<mime.Part> {
  rich = message.body_parts("text/html")
  if rich.any(part => text_of(part, details).has_struck_text) {
    rich
  } else {
    message.body_parts("text/plain")
  }
}

fn text_of(part: mime.Part, details: Details) -> Converted {
  text = part.text_lossy()
  if part.headers.content_type() == "text/html" { return html_text.convert(text, details) }
  Converted { text }
}

fn is_decodable(part: mime.Part) -> Bool {
  _ = part.decoded_body_strict() catch _ { return false }
  true
}

fn parse_sent(headers: mime.Headers, local: Zone) -> Sent? {
  parsed = try zone.parse_email_date(try headers.get_text("date"))
  moment = parsed.moment() else match parsed.moment_in(local) {
    :unique(first) | :ambiguous(first, _) | :skipped(first, _) => first
  }

  Sent { moment, day: parsed.local_time().date.day_number() }
}
