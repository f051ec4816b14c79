#!/bin/sh
# Starts the built server, opens its first screen in Chromium, and saves a picture in tmp/frames.png.
# It fails on a 500, or if the page is blank, or logs or throws an error.
# It's skipped if Chromium doesn't start. To have it fail instead, as in CI, remove --skip-without-chromium.
cd "$(dirname "$0")/.." || exit

# Keep Chromium's network service in the browser's own process. A separate one outlives the browser
# by a moment, and saves a file in the profile just as that folder is being deleted (ENOTEMPTY).
if REAL_CHROME=$(command -v "${CHROME:-chromium}"); then
  export REAL_CHROME CHROME="$PWD/tmp/chromium.sh"
  mkdir -p tmp
  cat > "$CHROME" <<'END'
#!/bin/sh
exec "$REAL_CHROME" --enable-features=NetworkServiceInProcess2 "$@"
END
  chmod +x "$CHROME"
fi

exec node "$STET_ROOT/web/browser/screenshots.mjs" --skip-without-chromium "$PROGRAM" tmp/frames.png
