"""Stands in for an SMS gateway: prints each text, and exits after ten idle minutes."""
import json
import sys
from http.server import BaseHTTPRequestHandler, HTTPServer


class Handler(BaseHTTPRequestHandler):
    def do_POST(self):
        message = json.loads(self.rfile.read(int(self.headers["content-length"])))
        print(f"to {message['to']}: {message['text']}", flush=True)
        self.send_response_only(204)
        self.end_headers()


server = HTTPServer(("127.0.0.1", int(sys.argv[1])), Handler)
server.timeout = 600
server.handle_timeout = sys.exit
print("the gateway is listening", flush=True)
while True:
    server.handle_request()
