import server/scenarios { CommandResult, run_command }

fn with_files(code: Str, inputs: Str, scene: fn()) {
  scenarios.run(main, autostart: false, files: [("fee.py", code), ("in.json", inputs)], scene)
}

// The command has to print NAME.txt for NAME.py and NAME.json, which are all in the folder.
fn expect_saved_sheet(folder: [(Str, [u8])], name: Str, options: Str = "") {
  (_, sheet) = folder.first_where(((file, _)) => file == "{name}.txt") else panic("it's there")
  scenarios.run(main, autostart: false, files: folder, () => {
    expect run_command("{name}.py {name}.json {options}")
      == CommandResult { stdout: sheet.utf8_lossy() }
  })
}

const fee = """
  def fee(paid, months):
      monthly = paid / months  # What is due each month
      return monthly * months - monthly
  """

test "a sheet has the formulas, and figures that display rounding doesn't change" with scenarios {
  with_files(fee, `{"paid": 1000, "months": 3}`, () => {
    sheet = run_command("fee.py in.json --places 2").stdout
    expect sheet.contains("""
      (2)  fee = monthly × months − monthly

           fee = ≈333.33 × 3 − ≈333.33 ≈ 666.67
      """)
  })
}

test "the glossary has every symbol, and says which have no comment" with scenarios {
  with_files(fee, `{"paid": 1000, "months": 3}`, () => {
    expect run_command("fee.py in.json").stdout.contains("""
      fee      No comment in the code explains this. Formula (2), from line 3.
      monthly  What is due each month. Formula (1), from line 2.
      months   No comment in the code explains this. Input: months.
      paid     No comment in the code explains this. Input: paid.
      """)
  })
}

test "a comment can't put a terminal's escapes on the sheet" with scenarios {
  with_files("def f(a):\n return a + 1  # \u{1b}[2J \u{202e}x", `{"a": 1}`, () => {
    expect run_command("fee.py in.json").stdout.contains("\n(1)  \u{fffd}[2J \u{fffd}x.\n")
  })
}

test "a problem is reported in one line, with no sheet" with scenarios {
  with_files(fee, `{"paid": 1000, "months": 0}`, () => {
    expect run_command("fee.py in.json") == CommandResult {
      exit_code: 1,
      stderr: "review-sheet: fee.py:2: with the example's figures, this divides by zero\n",
    }

    expect run_command("fee.py in.json --function x") == CommandResult {
      exit_code: 1,
      stderr: "review-sheet: fee.py: choose one of fee with --function\n",
    }

    expect run_command("x.py in.json")
      == CommandResult { exit_code: 2, stderr: "review-sheet: \"x.py\": no such file or folder\n" }
    expect run_command("fee.py in.json --width 3").exit_code == 2
  })
}

test "a case comes with the reason for it, and a raise with its condition" with scenarios {
  code = """
    def fee(paid, is_new):
        if paid < 0: raise ValueError("a refund")
        if is_new or paid < 100:  # No fee is due.
            return 0
        return paid - 100
    """
  with_files(code, `{"paid": 150, "is_new": false}`, () => {
    sheet = run_command("fee.py in.json").stdout
    expect sheet.contains("fee = 150 − 100 = 50   because is_new = no and 150 ≥ 100\n")
    expect sheet.contains("Case 1: No fee is due.")
    expect sheet.contains(
      "no result, saying \"a refund\", if this holds (line 2):\n\n     paid < 0\n"
    )
  })
}

test "a sheet says that it leaves out a negative position" with scenarios {
  with_files("def f(xs, k):\n return xs[k]", `{"xs": [5, 6], "k": 1}`, () => {
    expect run_command("fee.py in.json").stdout.contains("""
      This sheet doesn't apply, because the code would count from the end of a list,
      if this holds (line 2):

           k < 0
      """)
  })
}

test "a function is explained even if it's only in a condition or a counter's limit"
    with scenarios {
  body = each("assert round(a) > 0\n return a", "return sum(range(round(a)))")
  with_files("def f(a):\n {body}", `{"a": 2.5}`, () => {
    expect run_command("fee.py in.json").stdout.contains("A tie goes to the even digit.")
  })
}

test "max is explained when the worked example writes a list's largest out" with scenarios {
  with_files("def f(xs):\n return max(xs)", `{"xs": [1, 2]}`, () => {
    sheet = run_command("fee.py in.json").stdout
    expect sheet.contains("= max(1; 2) = 2") and sheet.contains("max(a; b) is the largest")
  })
}

test "a result in a record inside a record has both of its keys" with scenarios {
  code = "def f(a):\n return \{'members': \{'due': a * 9}, 'operator': \{'due': a / 9}}"
  with_files(code, `{"a": 1}`, () => {
    expect run_command("fee.py in.json").stdout.contains("""
      due₁, under "members", then "due"
           due₂, under "operator", then "due"
      """)
  })
}

test "the function is the one that the others are there for" with scenarios {
  code = "def half(a): return a / 2\ndef fee(a): return half(a)\ndef main(): fee(1)"
  with_files(code, `{"a": 1}`, () => {
    expect run_command("fee.py in.json").stdout.contains("the function fee in")
    expect run_command("fee.py in.json --function half").stdout.contains("the function half in")
  })
}

test "a property's formula and comment are on the sheet" with scenarios {
  code = """
    def at_least_zero(x): return max(x, 0)
    class Member:
        @property
        def net(self):
            "What the member is ahead by."
            return at_least_zero(self.paid - self.claims)
    def total(members): return sum(m.net for m in members)
    """
  with_files(code, `{"members": [{"paid": 100, "claims": 30, "net": 5}]}`, () => {
    sheet = run_command("fee.py in.json").stdout
    expect sheet.contains("What the member is ahead by. Formula (1)")
    expect sheet.contains("net[1] = max(100 − 30; 0) = 70\n")
  })
}

const surplus: [u8] = embed "../examples/surplus.py"
const surplus_inputs: [u8] = embed "../examples/surplus.json"
const surplus_sheet: [u8] = embed "../examples/surplus.txt"

test "the sheet for the cooperative's surplus" with scenarios {
  files = [("examples/surplus.py", surplus), ("examples/surplus.json", surplus_inputs)]
  scenarios.run(main, autostart: false, files: files, () => {
    expect run_command("examples/surplus.py examples/surplus.json")
      == CommandResult { stdout: surplus_sheet.utf8_lossy() }
  })
}

test "a counter is explained by what it runs through" with scenarios {
  with_files(
    "def f(xs, years):\n return sum(xs), sum(range(years))",
    `{"xs": [1], "years": 2}`,
    () => {
      sheet = run_command("fee.py in.json").stdout
      expect sheet.contains("A position in xs, from 1 to n.")
        and sheet.contains("A counter, from 1 to years.")
    },
  )
}

test "the glossary doesn't describe an input by a comment that is about something else"
    with scenarios {
  code = """
    class Member:
        amount: float  # What the member paid in
    # rate: the rate of tax
    def taxed(amount, rate): return amount * (1 + rate)
    def f(members, expenses, rate):
        return rate * sum(m.amount for m in members) - taxed(sum(e["amount"] for e in expenses), 0.06)
    """
  with_files(code, `{"members": [{"amount": 5}], "expenses": [{"amount": 1}], "rate": 0.5}`, () => {
    sheet = run_command("fee.py in.json --width 200").stdout
    expect sheet.contains("What the member paid in. Input: amount of item i of members.")
    expect sheet.contains(
      "No comment in the code explains this. Input: amount of item j of expenses."
    )
    expect sheet.contains("No comment in the code explains this. Input: rate.")
  })
}

test "the length of an inner list isn't described as that of the outer one" with scenarios {
  with_files("def f(rows):\n return [sum(row) for row in rows]", `{"rows": [[1, 2]]}`, () => {
    expect run_command("fee.py in.json").stdout
      .contains("n₂[i]          How many there are in one item of rows.")
  })
}

test "the glossary doesn't say that no comment explains a value, where one does" with scenarios {
  code = """
    # The extra weight for making no claim
    def bonus(claims):
        if claims == 0:
            return 2
        else:  # The member has claimed
            return 1
    def f(members):
        weights = []  # Each member's weight
        for m in members:
            weights.append(m.paid * bonus(m.claims))
        return weights
    """
  with_files(code, `{"members": [{"paid": 5, "claims": 0}]}`, () => {
    sheet = run_command("fee.py in.json --width 200").stdout
    expect sheet.contains(
      "The extra weight for making no claim. Otherwise: The member has claimed."
    )
    expect sheet.contains("weights[i]  Each member's weight.")
  })
}

test "a text with a character that can't be seen doesn't look like the text without it"
    with scenarios {
  with_files("def f(tier):\n return 2 if tier == 'gold' else 1", `{"tier": "gold\u200b"}`, () => {
    expect run_command("fee.py in.json").stdout.contains(`because "gold\u{200b}" ≠ "gold"`)
  })
}

test "a figure whose digits double with each pass is refused, and isn't worked on for ever"
    with scenarios {
  code = "def root(a):\n x = a\n for _ in range(30):\n  x = (x + a / x) / 2\n return x"
  with_files(code, `{"a": 2}`, () => {
    expect run_command("fee.py in.json") == CommandResult {
      exit_code: 1,
      stderr: "review-sheet: fee.py:4: with the example's figures, this has too many digits to work out exactly\n",
    }
  })
}

test "a low Decimal precision is refused, and the usual one is ignored" with scenarios {
  start = "from decimal import Decimal, getcontext\n"
  share = "def share(surplus, n):\n    return Decimal(surplus) / Decimal(n)\n"
  low = "def main():\n    getcontext().prec = 4\n    print(share(123456, 7))\n"
  with_files(start + share + low, `{"surplus": 123456, "n": 7}`, () => {
    refusal = run_command("fee.py in.json")
    expect refusal.exit_code == 1 and refusal.stdout == ""
    expect refusal.stderr.contains("fee.py:5: ") and refusal.stderr.contains("precision")

    scenarios.write_file("fee.py", start + "getcontext().prec = 28\n" + share)
    sheet = run_command("fee.py in.json").stdout
    expect sheet.contains("Formula (1), from line 4.") and sheet.contains("share  ≈ 17,636.5714\n")
  })
}

test "any isn't worked out for a member after the one who decides it" with scenarios {
  code = "def flagged(members):\n    return any(m['claims'] / m['paid'] > 1 for m in members)\n"
  (decider, zero) = (`{"claims": 300, "paid": 100}`, `{"claims": 0, "paid": 0}`)
  with_files(code, "\{\"members\": [{decider}, {zero}]}", () => {
    expect run_command("fee.py in.json").stdout.contains("""
                                          300
           any = yes   because i = 1 and ───── > 1
                                          100
      """)

    scenarios.write_file("in.json", "\{\"members\": [{zero}, {decider}]}")
    expect run_command("fee.py in.json") == CommandResult {
      exit_code: 1,
      stderr: "review-sheet: fee.py:2: with the example's figures, this divides by zero\n",
    }
  })
}

test "a default is an input, and the glossary says what it is" with scenarios {
  code = """
    def share(surplus, fee_rate=0.1, hold_back=False):
        pool = surplus * (1 - fee_rate)
        if hold_back:
            pool = pool / 2
        return pool
    """
  (inputs, figures) = each(
    (`{"surplus": 1000}`, "fee_rate   = 0.1\n     hold_back  = no\n"),
    (`{"surplus": 1000, "fee_rate": 0.3, "hold_back": true}`, "= 0.3\n     hold_back  = yes\n"),
  )
  with_files(code, inputs, () => {
    sheet = run_command("fee.py in.json").stdout
    expect sheet.contains("----------\n\n(1)  pool₁ = surplus × (1 − fee_rate)\n")
    expect sheet.contains(figures)
    expect sheet.contains("""
      fee_rate   No comment in the code explains this. Input: fee_rate. If it isn't
                 given, the code uses 0.1.
      hold_back  No comment in the code explains this. Input: hold_back. If it isn't
                 given, the code uses no.
      """)
  })
}

const last_sen = embed "../examples/last_sen/"

test "the sheets for the usual ways of handing out the last sen" with scenarios {
  name = each("largest_remainder", "last_member", "largest_share", "longest_standing")
  expect_saved_sheet(last_sen, name)
}

test "an example with fewer than no sen left over is refused" with scenarios {
  code = """
    def share(paid, pool):
        sen = [round(pool * p / sum(paid)) for p in paid]
        left = pool - sum(sen)
        order = sorted(range(len(paid)), key=lambda i: -paid[i])
        for i in order[:left]:
            sen[i] += 1
        return sen
    """
  with_files(code, `{"paid": [100, 100, 100], "pool": 200}`, () => {
    expect run_command("fee.py in.json") == CommandResult {
      exit_code: 1,
      stderr: "review-sheet: fee.py:5: with the example's figures, no formula covers this: the code would count from the end of a list\n",
    }
  })
}

test "an example with more sen left over than members is refused" with scenarios {
  code = """
    def share(paid, pool):
        sen = [pool * p // sum(paid) // 5 * 5 for p in paid]
        left = pool - sum(sen)
        order = sorted(range(len(paid)), key=lambda i: -paid[i])
        for k in range(left):
            sen[order[k]] += 1
        return sen
    """
  with_files(code, `{"paid": [100, 100, 100], "pool": 100}`, () => {
    expect run_command("fee.py in.json") == CommandResult {
      exit_code: 1,
      stderr: "review-sheet: fee.py:6: with the example's figures, no formula covers this: a position would be outside its list\n",
    }
  })
}

test "a change to a list with a second name is refused" with scenarios {
  code = """
    def share(paid, pool):
        sen = [pool * p // sum(paid) for p in paid]
        before = sen
        sen[-1] += pool - sum(sen)
        return sum(sen) - sum(before)
    """
  with_files(code, `{"paid": [100, 250, 300], "pool": 10000}`, () => {
    expect run_command("fee.py in.json") == CommandResult {
      exit_code: 1,
      stderr: "review-sheet: fee.py:4: sen can't be changed, as it may have a second name\n",
    }
  })
}

test "sorting an input in place is refused" with scenarios {
  code = """
    def median(paid):
        paid.sort()
        return paid[len(paid) // 2]
    """
  with_files(code, `{"paid": [300, 100, 250]}`, () => {
    expect run_command("fee.py in.json") == CommandResult {
      exit_code: 1,
      stderr: "review-sheet: fee.py:2: paid can't be changed, as it isn't a list or a dictionary that the function built\n",
    }
  })
}

const tables = embed "../examples/tables/"

test "the sheets for loops over written tables" with scenarios {
  name = each("bands", "band_used_afterwards", "tiers", "rates_by_plan", "fees_in_branches")
  expect_saved_sheet(tables, name)
}

test "a change inside a list's item is refused" with scenarios {
  code = """
    def f(paid):
        rows = [\{"sen": p} for p in paid]
        rows[0]["sen"] += 1
        return sum(r["sen"] for r in rows)
    """
  with_files(code, `{"paid": [4, 5]}`, () => {
    expect run_command("fee.py in.json") == CommandResult {
      exit_code: 1,
      stderr: "review-sheet: fee.py:3: changing a part of a list or a record can't be put as a formula\n",
    }
  })
}

const first_paying: [u8] = embed "../examples/first_paying.py"
const first_paying_inputs: [u8] = embed "../examples/first_paying.json"
const first_paying_sheet: [u8] = embed "../examples/first_paying.txt"

test "the sheet for a position in a filtered list" with scenarios {
  files = [("first_paying.py", first_paying), ("in.json", first_paying_inputs)]
  scenarios.run(main, autostart: false, files: files, () => {
    expect run_command("first_paying.py in.json --width 100")
      == CommandResult { stdout: first_paying_sheet.utf8_lossy() }
  })
}

const parts = embed "../examples/parts/"

test "the sheets for lists that are taken apart" with scenarios {
  name = each("unpacked", "mixed_row", "refunds", "this_year")
  expect_saved_sheet(parts, name)
}

test "a slice of a mixed row is refused, though the example doesn't reach it" with scenarios {
  code = "def share(rows, strict):\n return sum(1 for row in rows if not strict or any(row[1:]))"
  with_files(code, `{"rows": [["Ali", 300, 0], ["Siti", 0, 0]], "strict": false}`, () => {
    refusal = run_command("fee.py in.json")
    expect refusal.exit_code == 1 and refusal.stdout == "" and refusal.stderr.contains("fee.py:2: ")
  })
}

const comments = embed "../examples/comments/"

test "the sheets whose comments could be taken for another value's" with scenarios {
  name = each("forfeited", "charity", "reserve")
  expect_saved_sheet(comments, name)
}

const renamed = embed "../examples/renamed/"

test "the sheets with the by-laws' names" with scenarios {
  (name, options) = each(
    ("share", "--rename w=wajaran --rename paid=caruman --rename pool=dana"),
    ("left_over", "--rename surplus₂=lebihan_bersih --rename loan=qard"),
    ("average", "--rename total_paid=jumlah_rm1 --rename i=a --rename n=B"),
  )
  expect_saved_sheet(renamed, name, options)
}

test "a wrong rename is named, and there is no sheet" with scenarios {
  (options, message) = each(
    ("weight=wajaran", `"weight" isn't a symbol in the glossary`),
    (
      "pool=dana-ahli",
      `"dana-ahli" has to start with a letter, and have only letters, digits and underscores`,
    ),
    ("pool=dana --rename pool=tabung", `"pool" is given twice`),
    ("pool", `"pool" has no =`),
    ("members=ahli", `"members" isn't a symbol in the glossary`),
    ("w=total", `"total" would stand for two different values`),
    ("pool=i", `"i" would stand for two different values`),
    ("w=dana --rename pool=dana", `"dana" would stand for two different values`),
    ("i=no", `"no" is one of the sheet's own words`),
  )
  scenarios.run(main, autostart: false, files: renamed, () => {
    expect run_command("share.py share.json --rename {options}")
      == CommandResult { exit_code: 2, stderr: "review-sheet: --rename: {message}\n" }
  })
}

test "a function's name is only refused if the sheet uses that function" with scenarios {
  with_files("def f(xs):\n return max(xs)", `{"xs": [1, 2]}`, () => {
    expect run_command("fee.py in.json --rename n=max").exit_code == 2
    expect run_command("fee.py in.json --rename n=floor").stdout.contains("from 1 to floor.")
  })
}

test "what quotes the code isn't renamed" with scenarios {
  code = """
    def f(fee, tier):
        if fee < 0: raise ValueError("fee is negative")
        idle = fee * 3  # Three times the fee
        more = fee + 1
        due = more * 2 if tier == "fee" else fee  # The fee that is due
        return \{"due": due, "fee": fee, "given": tier}
    """
  with_files(code, `{"fee": 5, "tier": "fee"}`, () => {
    sheet =
      run_command("fee.py in.json --rename fee=yuran --rename due=idle --rename tier=given").stdout
    expect sheet.contains("""
      The result is:

           idle
           yuran
           given, under "given"

      The code gives no result, saying "fee is negative", if this holds (line 2):

           yuran < 0
      """)
    expect sheet.contains(`if given = "fee"`) and sheet.contains("The fee that is due.")
    expect sheet.contains("Input: fee. Renamed from fee.\n")
    expect sheet.contains("     more (line 4)\n")
    expect sheet.contains("     idle (line 3) Three times the fee.\n")
  })
}
