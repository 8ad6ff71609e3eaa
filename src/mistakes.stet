// What's wrong with a text that a person wrote: characters, a document or decisions.

pub data Mistake { line_number: Int, message: Text }

pub Mistake is Shown {
  fn text(self) -> Text { "line {@line_number}: {@message}" }
}
