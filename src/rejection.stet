// Why a request was rejected. The client gets "ERR", the case's name and its message.
pub table Rejection | message: Str                                      | ends_connection: Bool {
  // After a line that isn't a command, the client may be speaking another protocol.
  unknown           | "there's no such command"                         | true
  auth              | "the first line has to be AUTH and a valid token" | true
  busy              | "there have been too many wrong tokens, so try later" | true
  forbidden         | "this token may not do that"                      | false
  usage             | "the command has the wrong arguments"             | false
  label             | "a label is 1 to 100 bytes, with no spaces or control characters" | false
  too_long          | "a line is at most 65,536 bytes"                  | false
  record            | "a record is one JSON object, at most 100 deep, with no repeated name" | false
  path              | "a field's path is at most 256 bytes"             | false
  report            | `a report is a JSON object such as {"purchase":["price"]}` | false
  quota             | "the source has used up its quota"                | false
  conflict          | "a different record is already saved with that event_id" | false
  missing           | "nothing has been saved under that name"          | false
}

pub fn Rejection.reply(self) -> Text { "ERR {@name} {@message}\n" }
