#!/bin/bash
# Checks that the node serves over TLS, and never falls back to plain text by itself.
set -e -o pipefail
command -v openssl > /dev/null || { echo "openssl is needed for a certificate" > "$SKIP_FILE"; exit 0; }
trap 'kill "$pid" 2> /dev/null || true' EXIT
demo="$(dirname "$0")/../demo"
export TOKENS=heritage:the-token-of-heritage TOKEN=the-token-of-heritage

code=0
timeout 20 "$PROGRAM" --listen "127.0.0.1:$PORT" --keeper heritage || code=$?
[ $code = 2 ] || { echo "with no certificate, the node exited with $code"; exit 1; }

openssl req -x509 -newkey ec -pkeyopt ec_paramgen_curve:P-256 -nodes -days 1 -subj /CN=node \
  -addext subjectAltName=IP:127.0.0.1 -keyout key.pem -out cert.pem 2> /dev/null
TLS_CERT=cert.pem TLS_KEY=key.pem "$PROGRAM" --listen "127.0.0.1:$PORT" --keeper heritage > ready &
pid=$!
for _ in $(seq 300); do
  grep -qs listening ready && break
  sleep 0.1
done

load=(load monuments "$demo/monuments.csv" --key building --partners trade)
if python3 "$demo/peer.py" --port "$PORT" "${load[@]}"; then
  echo "the node answered a client that didn't use TLS"
  exit 1
fi

reply=$(python3 "$demo/peer.py" --port "$PORT" --ca cert.pem "${load[@]}")
[ "$reply" = '{"type":"updated","version":1}' ] || { echo "the load gave $reply"; exit 1; }
