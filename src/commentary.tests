import ./python { Python }

const code = """
  class Member:
      paid: float  # what the member paid in
  def share(
      pool,  # what there is to share  # noqa
      fee, tax,  # these two
      rate,
      cap,  # type: float
  ):
      '''Shares the pool.
      It is fair.

      Args:
          rate (float): the part that is
              kept back
              claims: what was claimed
          ratex: something else
      '''
      # Not about x.

      # ------
      # The first half,
      # and the second
      x = (pool  # in RM
           + 1)
      y = 2
      # cap: the most that is paid
  """

test "a statement has the comments directly above it and beside it" {
  module = Python.parse(code)
  expect around(module, 23, 24).text == "The first half, and the second. in RM."
  expect around(module, 25, 25).text == ""
}

test "an input is described by its own line, a docstring or a comment that names it" {
  module = Python.parse(code)
  function = module.functions[0]
  expect function.parameters.map(parameter => on_parameter(module, function, parameter).text)
    == ["what there is to share.", "", "", "the part that is kept back.", "the most that is paid."]
  expect on_field(module, function, "paid").text == "what the member paid in."
  expect on_field(module, function, "claims").text == "what was claimed."
  expect introduction(function.description).map(each => each.text)
    == ["Shares the pool. It is fair."]
}

test "a comment on one row of a table isn't taken to describe it all" {
  module = Python.parse("BANDS = [  # The bands\n 1,  # small\n 2,\n]")
  expect around(module, 1, 4).text == "The bands. Line 2: small."
}
