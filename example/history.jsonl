{"type": "purchase", "at": "2027-01-01T10:00:00Z", "id": "order-1", "product": "winter-bundle"}
{"type": "play", "at": "2027-01-01T11:00:00Z", "title": "harbor", "minutes": 45}
{"type": "free_weekend", "at": "2027-01-02T00:00:00Z", "id": "promo-1", "product": "moth", "until": "2027-01-04T00:00:00Z"}
{"type": "purchase", "at": "2027-01-02T14:00:00Z", "id": "order-2", "product": "moth-lanterns"}
{"type": "play", "at": "2027-01-02T15:00:00Z", "title": "moth-lanterns", "minutes": 300}
{"type": "purchase", "at": "2027-01-03T09:00:00Z", "id": "order-3", "product": "moth"}
{"type": "reversal", "at": "2027-01-05T09:00:00Z", "grant": "order-3"}
{"type": "gift", "at": "2027-01-05T18:00:00Z", "id": "gift-1", "product": "harbor-storms"}
{"type": "subscription", "at": "2027-01-06T00:00:00Z", "id": "pass-1", "product": "monthly-pass", "until": "2027-02-06T00:00:00Z"}
