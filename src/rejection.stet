// Why a command was refused. No message repeats what the client typed or a stored value.

pub type Rejection = unknown | usage(Text)

pub fn Rejection.reply(self) -> Text {
  explanation = match self {
    :unknown => "unknown: there's no such command; HELP lists them"
    :usage(usage) => "usage: {usage}"
  }

  "ERR {explanation}\n"
}
