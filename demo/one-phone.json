{
  "settings": {
    "phone": ["pixel-8"],
    "language": ["en", "ar"],
    "text_size": ["small", "huge"],
    "sign_in": ["password", "face"]
  },
  "forbidden": [{"language": ["ar"], "sign_in": ["face"]}]
}
