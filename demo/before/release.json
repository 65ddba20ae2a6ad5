{
  "name": "before",
  "hosts": ["guidance.example"],
  "pages": [
    {"address": "/style.css", "file": "style.css", "revision": 1},
    {"address": "/contact", "file": "contact.html", "revision": 1},
    {"address": "/boiler-scheme", "file": "boiler-scheme.html", "revision": 1}
  ]
}
