// What the tests of several modules share.
import ./migration { Migrator }
import ./rules
import ./syntax { CommentStyle }

pub const sample_table = "ssl tls\nssl_key ssl_private_key\nkey k\nlog log.file"

pub fn migrator_for(
  table_text: Str,
  style: CommentStyle = :hash,
  ignore_case: Bool = false,
) -> Migrator {
  Migrator.new(rules.parse(table_text, ignore_case), style) else panic("the table is small")
}

// Turns a generated byte into one of the choices.
pub fn one_of(choices: [Str], choice: u8) -> Str { choices[Int(choice) % choices.size] }

pub fn text_from(fragments: [Str], choices: [u8]) -> Text {
  choices.map(choice => one_of(fragments, choice)).join("")
}
