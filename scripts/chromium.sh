#!/bin/sh
# Starts Chromium for test/play.sh, which ends by killing it and deleting its profile at once.
# A network service in a process of its own outlives the kill, and saves a file in that profile.
# On a busy machine the deletion then fails with ENOTEMPTY, so this keeps the service in the browser.
exec "$REAL_CHROME" --enable-features=NetworkServiceInProcess2 "$@"
