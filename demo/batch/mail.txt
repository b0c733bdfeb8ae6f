From: ann@acme.example
To: bob@acme.example
Date: 2 March 2026
Subject: Widget contract

Bob, here are the prices and the memo from counsel.
