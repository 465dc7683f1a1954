# Link audits by callback

A server that audits web sites for broken links. It never fetches anything, but asks its caller for each page.

    stet run -- --listen 127.0.0.1:7400
