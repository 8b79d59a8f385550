{
  "requests": {
    "1@corp.example": {
      "submission": {
        "id": "1@corp.example",
        "requester": {
          "address": "ann@corp.example"
        },
        "subject": "VPN account for Ann",
        "received_at": "2027-01-05T09:00:00.000Z"
      },
      "state": {
        "awaiting_approval": "maria@corp.example"
      },
      "history": [
        {
          "recorded_at": "2027-01-06T08:00:00.000Z",
          "event": {
            "entered": "received"
          }
        },
        {
          "recorded_at": "2027-01-06T08:00:00.000Z",
          "event": {
            "entered": {
              "awaiting_approval": "maria@corp.example"
            }
          }
        },
        {
          "recorded_at": "2027-01-06T08:00:00.000Z",
          "event": {
            "ignored": [
              {
                "id": "2@corp.example",
                "sender": {
                  "address": "maria@corp.example"
                },
                "received_at": "2027-01-05T10:00:00.000Z",
                "subject": "Re: VPN account for Ann",
                "verdict": "unclear",
                "excerpt": "Ann, Approved."
              },
              "unclear"
            ]
          }
        }
      ]
    }
  }
}
