// Why a schema is refused. Each `path` says where.
pub type SchemaError =
  | no_definitions
  | duplicate(path: Text)
  | unknown_type(path: Text, name: Text)
  | empty_range(path: Text)
  | empty_alphabet(path: Text)
  | unsupported_key(path: Text)
  | unknown_nested_type(name: Text)
  | too_many_states(max_states: Int)
  | no_valid_record

SchemaError is Shown {
  fn text(self) -> Text {
    match self {
      :no_definitions => "a schema needs at least one definition"
      :duplicate(path) => "{path} is declared twice"
      :unknown_type(path, name) => "{path} refers to {name}, which isn't defined"
      :empty_range(path) => "{path} has a minimum above its maximum"
      :empty_alphabet(path) => "{path} has an alphabet with no characters"
      :unsupported_key(path) => "{path} has to be a text or an integer"
      :unknown_nested_type(name) => "a nesting limit names {name}, which isn't defined"
      :no_valid_record => "no finite record fits the schema within its nesting limits"
      :too_many_states(max_states) => {
        "the schema unrolls to more than max_states ({max_states}): lower or share its nesting limits"
      }
    }
  }
}
