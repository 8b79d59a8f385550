{
  "requests": {
    "1@corp.example": {
      "submission": {
        "id": "1@corp.example",
        "requester": {
          "address": "bob+wiki@corp.example"
        },
        "subject": "Wiki account for Bob",
        "received_at": "2026-12-28T09:00:00.000Z"
      },
      "state": "expired",
      "history": [
        {
          "recorded_at": "2027-01-07T12:00:00.000Z",
          "event": {
            "entered": "received"
          }
        },
        {
          "recorded_at": "2027-01-07T12:00:00.000Z",
          "event": {
            "ignored": [
              {
                "id": "11@corp.example",
                "sender": {
                  "address": "maria@corp.example"
                },
                "received_at": "2026-12-28T10:00:00.000Z",
                "subject": "Re: Wiki account for Bob",
                "verdict": "approves",
                "excerpt": "Approved."
              },
              "no_manager"
            ]
          }
        },
        {
          "recorded_at": "2027-01-07T12:00:00.000Z",
          "event": {
            "entered": "expired"
          }
        }
      ]
    },
    "2@corp.example": {
      "submission": {
        "id": "2@corp.example",
        "requester": {
          "address": "ann+vpn@corp.example"
        },
        "subject": "VPN account for Ann",
        "received_at": "2027-01-07T09:02:00.000Z"
      },
      "state": "received",
      "history": [
        {
          "recorded_at": "2027-01-07T12:00:00.000Z",
          "event": {
            "entered": "received"
          }
        },
        {
          "recorded_at": "2027-01-07T12:00:00.000Z",
          "event": {
            "ignored": [
              {
                "id": "12@corp.example",
                "sender": {
                  "address": "maria@corp.example"
                },
                "received_at": "2027-01-07T10:02:00.000Z",
                "subject": "Re: VPN account for Ann",
                "verdict": "approves",
                "excerpt": "Approved."
              },
              "no_manager"
            ]
          }
        }
      ]
    }
  }
}
