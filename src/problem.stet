// Why a record, or a question about it, is refused.

pub type Problem =
  | unknown_part(id: Text)
  | repeated_part(id: Text)
  | unknown_terms(name: Text)
  | machine_without_terms
  | excluded_with_terms(id: Text)

pub Problem is Shown {
  fn text(self) -> Text {
    match self {
      :unknown_part(id) => "the machine has no part \"{id}\""
      :repeated_part(id) => "two parts have the id \"{id}\""
      :unknown_terms(name) => "there are no terms named \"{name}\""
      :machine_without_terms => "the machine has to name its terms, or be excluded"
      :excluded_with_terms(id) => "\"{id}\" is excluded, but also names terms"
    }
  }
}
