text,reason
bob@acme.example,personal data
