#!/bin/sh
# Runs the built program in another user's sticky folders, where the kernel enforces the rule.
set -eu

# It's still root, but with only an ordinary user's rights over files.
unprivileged() { setpriv --bounding-set=-chown,-dac_override,-fowner --inh-caps=-all "$@"; }

mkdir -p inbox/Export inbox/Uploads
touch inbox/Export/d.csv inbox/Uploads/a.csv inbox/Uploads/b.csv inbox/Uploads/c.csv
echo '[d](../Export/d.csv)' > inbox/Uploads/i.md
chmod 1777 inbox/Uploads
if ! chown 1001 inbox/Uploads inbox/Uploads/b.csv inbox/Uploads/i.md || ! unprivileged true; then
  echo "only root can give files away, and then drop its rights with setpriv" > "$SKIP_FILE"
  exit 0
fi

echo yes | unprivileged "$PROGRAM" apply inbox > report
grep -qF "Uploads/  [kept: something in it can't be moved]" report
grep -qF 'Uploads/i.md  [its links may break: you may not replace it]' report
test "$(LC_ALL=C ls -A inbox inbox/Uploads | tr -s '\n' ' ')" = \
  'inbox: Uploads d.csv inbox/Uploads: a.csv b.csv c.csv i.md '

echo yes | "$PROGRAM" apply inbox > report
test "$(LC_ALL=C ls -A inbox | tr '\n' ' ')" = 'a.csv b.csv c.csv d.csv i.md '
