{
  "rules": {
    "subjects": {"general": [], "medical": ["certified", "medical"]},
    "max_relay": 2,
    "solo_minutes": {"signed": 60, "spoken": 120, "tactile": 30}
  },
  "subject": "medical",
  "minutes": 30,
  "participants": [
    {"name": "Pat", "expresses": ["signed ASL"], "understands": ["tactile ASL"], "declines": ["Bo"]},
    {"name": "Dr Lee", "expresses": ["spoken English"], "understands": ["spoken English"]}
  ],
  "interpreters": [
    {
      "name": "Ana",
      "credentials": ["certified", "medical"],
      "directions": [
        {"from": "spoken English", "to": "signed ASL"},
        {"from": "signed ASL", "to": "spoken English"}
      ]
    },
    {
      "name": "Bo",
      "credentials": ["certified"],
      "directions": [{"from": "spoken English", "to": "tactile ASL"}]
    },
    {
      "name": "Dee",
      "credentials": ["certified", "medical"],
      "directions": [{"from": "signed ASL", "to": "tactile ASL"}]
    }
  ],
  "team": ["Ana", "Dee"]
}
