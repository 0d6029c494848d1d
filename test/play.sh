#!/bin/sh
# Starts the built server, opens its first screen in Chromium, and saves a picture in tmp/frames.png.
# It fails on a 500, or if the page is blank, or logs or throws an error.
# It's skipped if Chromium doesn't start. To have it fail instead, as in CI, remove --skip-without-chromium.
cd "$(dirname "$0")/.." || exit

# Keep Chromium's network service inside the browser's process. As a process of its own, it outlives
# the browser, and saves a file in the profile while the screenshot script deletes that (ENOTEMPTY).
if REAL_CHROMIUM=$(command -v "${CHROME:-${CHROME_PATH:-chromium}}"); then
  export REAL_CHROMIUM CHROME="$PWD/tmp/chromium"
  mkdir -p tmp
  cat > "$CHROME" <<'END'
#!/bin/sh
exec "$REAL_CHROMIUM" --enable-features=NetworkServiceInProcess2 "$@"
END
  chmod +x "$CHROME"
fi

exec node "$STET_ROOT/web/browser/screenshots.mjs" --skip-without-chromium "$PROGRAM" tmp/frames.png
