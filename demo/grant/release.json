{
  "name": "heating-grant",
  "hosts": ["guidance.example"],
  "required_languages": ["cy"],
  "pages": [
    {
      "address": "/heating", "file": "start.html", "revision": 1,
      "translations": {"cy": {"address": "/cy/gwresogi", "file": "start.cy.html", "revision": 1}}
    },
    {
      "address": "/heating/check", "file": "check.html", "revision": 1,
      "translations": {"cy": {"address": "/cy/gwresogi/gwirio", "file": "check.cy.html", "revision": 1}}
    },
    {
      "address": "/heating/apply", "file": "apply.html", "revision": 1,
      "translations": {"cy": {"address": "/cy/gwresogi/cais", "file": "apply.cy.html", "revision": 1}}
    },
    {"address": "/forms/hg1.txt", "file": "hg1.txt", "revision": 1, "required_languages": []}
  ],
  "redirects": [{"from": "/boiler-scheme", "to": "/heating"}]
}
