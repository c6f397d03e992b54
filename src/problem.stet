// Why no sheet can be made. `line` is the line of the Python file that it's about, if there is one.
pub data Problem { line: Int?, message: Text }
