{
  "members": [
    {"name": "Ada", "favors": 0, "contacts": ["Ben", "Cleo"]},
    {"name": "Ben", "favors": 2, "contacts": ["Ada", "Mira"], "declines": ["Ada"]},
    {"name": "Cleo", "favors": 2, "contacts": ["Ada", "Dev", "Finn"]},
    {"name": "Dev", "favors": 2, "contacts": ["Cleo", "Mira", "Noor"]},
    {"name": "Esme", "favors": 1, "contacts": ["Gus"]},
    {"name": "Finn", "favors": 1, "contacts": ["Cleo", "Gus"]},
    {"name": "Gus", "favors": 1, "contacts": ["Esme", "Finn", "Omar"],
     "offline": [{"from": 0, "until": 150}]},
    {"name": "Mira", "is_mentor": true, "favors": 1, "contacts": ["Ben", "Dev"]},
    {"name": "Noor", "is_mentor": true, "favors": 2, "contacts": ["Dev"], "declines": ["Finn"]},
    {"name": "Omar", "is_mentor": true, "favors": 2, "contacts": ["Gus"]}
  ],
  "requests": [
    {"graduate": "Ada", "mentor": "Mira", "max_links": 4},
    {"graduate": "Esme", "mentor": "Omar", "max_links": 3},
    {"graduate": "Finn", "mentor": "Noor", "max_links": 3},
    {"graduate": "Esme", "mentor": "Noor", "max_links": 3},
    {"graduate": "Finn", "mentor": "Mira", "max_links": 4, "start": 200}
  ]
}
