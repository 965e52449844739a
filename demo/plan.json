{
  "settings": {
    "phone": ["pixel-8", "galaxy-s23", "moto-g", "iphone-15", "iphone-se"],
    "language": ["en", "de", "ar", "ja"],
    "text_size": ["small", "default", "huge"],
    "sign_in": ["password", "fingerprint", "face", "passkey"]
  },
  "forbidden": [
    {"phone": ["moto-g", "iphone-se"], "sign_in": ["face"]},
    {"phone": ["iphone-15"], "sign_in": ["fingerprint"]},
    {"phone": ["moto-g"], "language": ["ja"], "text_size": ["huge"]}
  ]
}
