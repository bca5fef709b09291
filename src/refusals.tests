// Scripts that every command refuses, each with its line and with words that the message must have.
import server/scenarios
import ./commands { expect_refused }

const bread = "# Bread\nStart with [[- flour]]"
const flours = "# Flours\n[[- white]] and"

test "a mistyped mark or heading is refused, with how to write it and how to keep it as text"
    with scenarios {
  expect_refused("{bread}.\n[[Dim: flour]] Then add [[- water]].\n", 3, ["[[dim: ", `\:`])
  expect_refused("{flours} [[- rye]].\n[[Only: rye]] is best.\n", 3, ["lower case"])
  expect_refused("[[Size : 40x10]]\n# Bread\nStart with [[-flour]].\n", 1, ["[[size: ", `\:`])
  expect_refused("[[size: large]]", 1, ["[[size: ", `\:`])
  expect_refused("[[show:]]", 1, ["[[dim: ", `\:`])

  expect_refused("{bread}\nand [[+- water]].\n", 3, ["[[+ - ", `\+`])
  expect_refused("{bread}\nand [[-water]].\n", 3, ["[[- ", `\-`])
  expect_refused("{bread},\neither [[– white]]\nor [[– rye]].\n", 3, ["[[-- ", `\–`])
  expect_refused("{bread}.\n\nAnd then\n[[+dim: flour]] rest.\n", 5, ["[[+ dim: ", `\+`])

  expect_refused("[[put:]]", 1, ["[[put: ", `\:`])
  expect_refused("[[put: + a]]", 1, ["[[+ put: ", `\+`])
  late_put = "# Bread\nUse [[put: - flour]] the usual\nand [[- put: water]] something wet.\n"
  expect_refused(late_put, 3, ["[[put: - ", `\:`])

  expect_refused("{bread}.\n\n#Baking\nUse [[- a hot oven]].\n", 4, ["# Heading", `\#`])
}

test "a mark that's still open at the end of its paragraph is refused" with scenarios {
  expect_refused("# Bread\nUse [[- flour, and\nplenty of it.\n\nThen add water]].\n", 2, ["no ]]"])
}

test "a name that means no earlier phrase, or either of two spellings, is refused" with scenarios {
  early_under = "# Bread\nUse [[- flour]]\nand [[under: water]] [[-- warm]]\n[[- water]].\n"
  expect_refused(early_under, 3, ["no earlier phrase"])

  early_only = "{flours} [[- rye]].\n[[only: spelt]] Then\nthere's [[- spelt]].\n"
  expect_refused(early_only, 3, ["no earlier phrase"])

  wine = "# Wein\nMan trinkt ihn [[- In Maßen]] oder [[- In Massen]].\n"
  expect_refused("{wine}[[only: IN MASSEN]] Ich rate dazu.\n", 3, ["only in case"])
}

test "an under: without its point is refused at its own line" with scenarios {
  source = """
    # Bread
    Use [[- flour]] and [[- water]].
    Back to [[under: flour]] the first,
    which is [[- white]].

    """
  expect_refused(source, 3, ["one dash more"])
}

test "a mark that would hide what its step reveals is refused" with scenarios {
  expect_refused("{flours}\n[[- rye]]\n[[+ only: white]] is best.\n", 4, ["nobody would see"])
}

test "a mark that would undo an only: of its step is refused, with how to keep a second phrase up"
    with scenarios {
  source = each(
    """
      # Choices
      We could [[- close Mondays]], [[- share a van]] or [[- buy less]].
      Two are left. [[only: van]]
      [[+ {each("only: buy less", "hide: van", "dim: van")}]] Choose.

      """,
    """
      # Choices
      We could [[- share a van]], which [[-- saves most]], or [[- buy less]].
      [[only: saves most]] Look at this.
      [[+ dim: van]] Just this.

      """,
  )

  expect_refused(source, 4, ["[[+ show: …]]"])
}

test "a point that's too tall for a slide is refused" with scenarios {
  source = """
    [[size: 16x5]]
    # Bread
    Use [[- flour]], and best is
    [[-- strong white from the mill]].

    """
  expect_refused(source, 4, ["doesn't fit"])
}
