p { font-weight: 600; white-space: pre-wrap; overflow-wrap: anywhere; }
