// Something wrong in an input file, with the number of the line that it's on.
pub data Mistake { line: Int, message: Text }
