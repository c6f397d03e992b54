import /src/helpers { drawn, outcome, results_of, translated }

const numbers = `{"xs": [3, 1, 2]}`

test "a loop can't change what its generator reads, as each item is only made when it's needed" {
  loop_over = each(
    "for x in (t * y for y in xs): t += x",
    "for k, x in enumerate(y + t for y in xs): t += x",
    "for x in (y for y in (t * z for z in xs)): t += x",
    "for t in (t * y for y in xs): u += t",
  )
  expect outcome("def f(xs):\n t, u = 1, 0\n {loop_over}\n return u", `{"xs": [1, 2]}`)
    .starts_with("line 3: ")
  expect results_of("t = 1\nfor x in [t * y for y in xs]: t += x\nreturn t", numbers) == "7"
  expect results_of("t = 2\nfor x in (x * 2 for x in range(t)): t += x\nreturn t", numbers) == "4"
}

test "a variable that a loop only adds to becomes a sum" {
  body = """
    total, count, product = 10, 0, 1
    for x in xs:
        product *= x
        if x == 1: continue
        count += 1
        for y in xs:
            total = total + x - y
    return total, count, product
    """
  expect results_of(body, numbers) == "13 2 6"
}

test "a variable that a loop also reads is carried from one position to the next" {
  code = "def f(xs):\n b = 9\n for x in xs:\n  b = b * 2 - x\n return b"
  expect drawn(translated(code, `{"xs": [1]}`)).contains("""
    (3)  b₃[0] = b₁
         b₃[i] = b₂[i]    for each i from 1 to n
    """)
  expect results_of("a, b = 0, 1\nfor x in xs:\n a, b = b, a + b * x\nreturn a, b", numbers)
    == "4 11"
  expect results_of("t = 0\nys = []\nfor x in xs:\n t += x\n ys.append(t)\nreturn ys", numbers)
    == "3 4 6"
  expect results_of("t = 1\nfor x in [x for x in xs if x > 1]:\n t += t * x\nreturn t", numbers)
    == "12"
  expect results_of("t = 5\nfor k in range(-xs[0]):\n t += t\nreturn t", numbers) == "5"
}

test "a list that a loop fills keeps only the items that were added" {
  body = """
    ys, zs = [], []
    if not xs: return ys, zs
    for x in xs:
        if x > 2: ys.append(0)
        elif x > 1: ys.append(x)
        zs.append(-x)
    return ys, zs
    """
  expect results_of(body, numbers) == "0 2 −3 −1 −2"
}

test "a loop over a table that is written out can be left early" {
  body = """
    due = 0
    for limit, rate in [(0, 1), (1, 2), (2, 3), (9, 4)]:
        if limit == 0: continue
        if xs[2] <= limit: break
        if xs[0] < limit: return -1
        due += rate
    return due * rate
    """
  expect results_of(body, numbers) == "6"
}

test "a loop that can't be put as a formula is refused" {
  body = each(
    "for x in xs:\n if x: return x\nreturn 0",
    "t = 0\nfor x in xs:\n if x: break\n t += 1\nreturn t",
    "for x in xs:\n y = x\nreturn y",
    "ys = []\nzs = ys\nfor x in xs:\n ys.append(x)\nreturn zs",
    "ys = zs = []\nfor x in xs:\n ys.append(x)\nreturn zs",
    "ys = []\nt = 0\nfor x in xs:\n ys.append(x)\n t += len(ys)\nreturn t",
    "ys = []\nfor x in xs:\n ys.append(x)\n ys.append(x)\nreturn ys",
    "ys = []\nys.append(1)\nfor x in xs:\n ys.append(x)\nreturn ys",
    "ys = []\nfor x in xs:\n for y in xs: ys.append(y)\nreturn ys",
    "for x in xs:\n xs.append(x)\nreturn 0",
    "for x in xs:\n xs[0] = x\nreturn 0",
  )
  expect results_of(body, numbers) fails Problem { .. }
}
