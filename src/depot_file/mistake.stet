// What's wrong with the input, in words for its author.
pub data Mistake { message: Text }

pub fn Mistake.on_line(self, number: Int) -> Mistake {
  Mistake { message: "line {number}: {@message}" }
}
