// Who may do what. A source only sends its own records, and an analyst does everything else.
import server/config
import ./labels { Label }
import ./protocol { Request }
import ./rejection { Rejection }

pub type Caller = source(Label) | analyst

// A token's name is `source.LABEL` or `analyst.NAME`.
pub fn caller_named(name: Str) -> Caller? {
  claim (result is some(:analyst)) == name.starts_with("analyst.")
  claim if result is some(:source(label)) { name == "source.{label}" }

  if name.starts_with("analyst.") { return :analyst }
  :source(try Label.of(try name.strip_prefix("source.")))
}

pub fn read_tokens() -> config.Tokens {
  tokens = config.tokens_from_env("TOKENS")
  if tokens.names().any(name => caller_named(name) is none) {
    fail config.exit_error(2, "each name in TOKENS has to be source.LABEL or analyst.NAME")
  }

  tokens
}

pub fn check(caller: Caller, request: Request) {
  // **Separate clients.** A source may send its own records, and do nothing else.
  claim if caller is :source(own) {
    succeeds == (request is :event(record) and record.key.source == own)
  }

  // An analyst may do everything but send records.
  claim if caller is :analyst { succeeds == (request is not :event(_)) }

  // A refusal doesn't say whether what was asked for exists.
  claim if fails { fails Rejection.forbidden }

  is_allowed = match request {
    :event(record) => caller == :source(record.key.source)
    :declare_report(_, _) | :retire_report(_, _) | :query(_) => caller is :analyst
  }

  if not is_allowed { fail Rejection.forbidden }
}
