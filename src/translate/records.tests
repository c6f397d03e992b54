import /src/helpers { drawn, outcome, results, translated }

// A class with these lines after its two fields, and then a function of a list of its records.
fn with_class(lines: Str, body: Str) -> Text {
  "class Member:\n paid: int\n claims: int\n{lines}\ndef net(members):\n return {body}"
}

const net_property = " @property\n def net(self): return max(self.paid - self.claims, 0)"
const with_stale_net = `{"members": [{"paid": 100, "claims": 30, "net": 5}]}`

test "a property is worked out, whatever the example gives for it" {
  code = with_class(net_property, "sum(m.net for m in members)")
  expect results(code, each(with_stale_net, `{"members": [{"paid": 100, "claims": 30}]}`)) == "70"
  expect drawn(translated(code, with_stale_net))
    .starts_with("(1)  net[i] = max(paid[i] − claims[i]; 0)")
}

test "a property may use another, and a dictionary's key isn't one" {
  half = "{net_property}\n @functools.cached_property\n def half(me): return me.net / 2"
  expect results(with_class(half, "members[0].half, members[0]['net']"), with_stale_net) == "35 5"
}

test "a property is refused if it's unclear which one is meant, or if it can't be followed" {
  (lines, line) = each(
    ("{net_property}\nclass Policy:\n net: int", 9),
    ("{net_property}\nclass Senior(Member):\n{net_property}", 10),
    (" @property\n def net(self): return self.net", 5),
    (" @property\n def net(self): return sorted(self.paid)", 5),
  )
  expect outcome(with_class(lines, "members[0].net"), with_stale_net).starts_with("line {line}: ")
}

test "a field that a class works out in any other way is never taken for an input" {
  lines = each(
    " def __post_init__(self): self.net = self.paid - self.claims",
    " def __post_init__(self): object.__setattr__(self, 'net', self.paid - self.claims)",
    " def __init__(self, net): self.paid, self.net = net, max(net, 0)",
    " def __init__(self, net): net *= 2; self.net = net",
    " def __init__(self, paid): self.net: int = Decimal(self.paid)",
    " def __init__(self, net): self.net = self.due = net",
    " def pay(self, amount): self.net += amount",
    " net = property(lambda self: self.paid)",
    " net: ClassVar[int] = 70",
    " net: int = field(init=False, default=70)",
    " if True: net = 70",
    " def net(self): return 70",
  )
  expect results(with_class(lines, "members[0].net"), with_stale_net) fails Problem {
    line: some(6),
    message: "net is neither an input nor a single @property (see line 4)",
  }
}

test "a field isn't taken for an input if a rule that changes it is kept out of sight" {
  lines = each(
    " def __init__(self, net, cap):\n  self.net = net\n  if net > cap: self.net = cap",
    " def __post_init__(self):\n  if self.claims: self.net = []\n",
    " def __post_init__(self):\n  self.net.append(10)\n",
    " net: int\ndef main():\n Member.net = property(lambda self: 70)",
  )
  expect outcome(with_class(lines, "members[0].net"), with_stale_net).starts_with("line 8: ")
}

test "a field is refused if it's capped on its way to a base class, or by a helper" {
  classes = each(
    """
      class Person:
          "Anyone who pays in."
          def __init__(self, paid): self.paid = paid
      class Member(Person):
          def __init__(self, paid): super().__init__(min(paid, 1000))
      """,
    """
      @dataclass
      class Member:
          paid: int
          def __post_init__(self): cap(self)
      def cap(m): m.paid = min(m.paid, 1000)
      """,
  )
  code = "{classes}\ndef share(members): return sum(m.paid for m in members)"
  expect results(code, `{"members": [{"paid": 5000}]}`) fails Problem {
    message: "paid is neither an input nor a single @property (see line 3, 5)",
    ..,
  }
}

test "a namedtuple's field doesn't get another class's property" {
  lines = "{net_property}\nClaim = namedtuple('Claim', 'amount net')"
  expect results(with_class(lines, "members[0].net"), with_stale_net) fails Problem {
    line: some(8),
    message: "net is neither an input nor a single @property (see line 5, 6)",
  }
}

test "a field that a class only keeps is an input" {
  lines = each(
    " net: int = 0",
    " def __init__(self, paid, net): self.paid, self.net = paid, net",
    " def __init__(self, amount): self.net = Decimal(str(amount))",
    " def __post_init__(self): object.__setattr__(self, 'net', Decimal(self.net))",
    " def __repr__(self): return str(self.net)",
  )
  expect results(with_class(lines, "members[0].net"), with_stale_net) == "5"
}

test "a class that changes what Python's own operations do is refused" {
  (lines, body, line) = each(
    (" def __getattr__(self, name): return 70", "members[0].net", 4),
    (" def __getitem__(self, name): return 70", "members[0]['net']", 4),
    (" def __bool__(self): return False", "[m.net for m in members if m]", 4),
    (" __bool__ = lambda self: False", "[m.net for m in members if m]", 4),
    (" def __init__(self, name): setattr(self, name, 70)", "members[0].net", 4),
    (" def get(self, name, other): return 70", "members[0].get('net', 0)", 6),
  )
  expect outcome(with_class(lines, body), with_stale_net).starts_with("line {line}: ")
}

test "a method that may set any field is refused as a __setattr__ is" {
  lines = " def __init__(self, name):\n  setattr(self, name, 70)"
  expect results(with_class(lines, "members[0].net"), with_stale_net) fails Problem {
    line: some(5),
    message: "a class with its own __setattr__ can't be put as a formula",
  }
}
