// How a model is printed.

part of model

// A table of the terms, a line if the error is only a bound, and one for each candidate that was
// left out.
Model is Shown {
  fn text(self) -> Text {
    var cells: List<List<Text>> = [[@target, "coefficient", "standard error"]]
    for term in [@intercept] + @terms {
      cells.push([term.name, rounded(term.coefficient, 7), rounded(term.standard_error, 3)])
    }

    var lines: Text = unicode.format_table(cells, [:left, :right, :right]).trim_end()
    if @error_is_bound {
      lines.add("\nrounding: the error is at most about {rounded(@residual_error, 3)}, ")
      lines.add("and the standard errors are upper bounds too")
    }

    lines + @left_out.map(column => "\nleft out: {column}").join("")
  }
}

// Coefficients come in any scale, so a fixed number of decimal places could show one as 0.
fn rounded(value: F64, significant: Int) -> Text {
  (digits, exponent) = value.abs().decimal_digits() else return "{value}"
  dropped = max("{digits}".size - significant, 0)
  step = 10.pow(dropped)
  "{F64.from_decimal((digits + step / 2) / step, exponent + dropped).copysign(value)}"
}

test rounded {
  0.0, 3         => "0"
  1.5, 3         => "1.5"
  -999.96, 3     => "-1000"
  1.23456e-20, 3 => "1.23e-20"
}
