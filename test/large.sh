#!/bin/sh
# A cooperative of 20,000 members, and a value that is carried through 20,000 positions.
set -e

python3 - <<'PYTHON'
import json

members = [{"name": f"M{n}", "contribution": 1000, "claims": n % 2 * 1500, "years": 0} for n in range(20_000)]
json.dump({"members": members}, open("members.json", "w"))
PYTHON

cat > share.py <<'PYTHON'
def share(members):
    pool = sum(m.contribution - m.claims for m in members)
    eligible = [m for m in members if m.claims == 0]
    balance = 0
    for m in members:
        balance = max(balance + m.contribution - m.claims, 0)
    return {m.name: pool / len(eligible) for m in eligible}, balance
PYTHON

"$PROGRAM" share.py members.json > sheet.txt
test "$(grep -c '"M[0-9]*"  *500$' sheet.txt)" = 10000
grep -q 'balance\[20,000\] = max(5,000,500 + 1,000 − 1,500; 0) = 5,000,000$' sheet.txt

# Each member is looked up in a dictionary, and each weight is a fraction with a bottom of its own.
python3 - <<'PYTHON'
import json

members = [{"name": f"M{n}", "contribution": 1000 + n} for n in range(20_000)]
json.dump({"members": members, "claims": {f"M{n}": 500 for n in range(0, 20_000, 2)}}, open("claims.json", "w"))
PYTHON

cat > weights.py <<'PYTHON'
def share(members, claims):
    weights = [1 - claims.get(m.name, 0) / m.contribution for m in members]
    total = sum(weights)
    return [round(1_000_000 * weight / total, 2) for weight in weights]
PYTHON

(ulimit -t 40; "$PROGRAM" weights.py claims.json > sheet.txt)
grep -q "^ *20000  *$(python3 -c 'print(round(1e6 / (20_000 - sum(500 / n for n in range(1000, 21_000, 2))), 2))')\$" sheet.txt
