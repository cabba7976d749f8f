{
  "names": ["receipt.header", "receipt.footer", "tip.enabled", "tip.presets", "languages"],
  "groups": {"tipping": ["tip.enabled", "tip.presets"]},
  "chains": {
    "beanery": {
      "settings": {
        "receipt.header": "The Beanery",
        "receipt.footer": "Thank you!",
        "tip.enabled": true,
        "tip.presets": [10, 15, 20],
        "languages": ["en"]
      },
      "stores": {
        "harbor": {
          "terminals": {
            "T1": {},
            "T2": {"settings": {"tip.enabled": false, "tip.presets": null}}
          }
        },
        "montreal": {
          "settings": {"receipt.footer": "Merci !", "languages": ["fr", "en"]},
          "terminals": {"T3": {}}
        }
      }
    }
  }
}
