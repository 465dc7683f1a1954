#!/bin/sh
# Runs browser.mjs, if this machine has Node.
if ! command -v nodejs > /dev/null; then
  echo "nodejs isn't installed" > "$SKIP_FILE"
  exit 0
fi

exec nodejs "$(dirname "$0")/browser.mjs"
