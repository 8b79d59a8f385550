{
  "requests": {
    "q1@corp.example": {
      "submission": {
        "id": "q1@corp.example",
        "requester": {
          "address": "ann@corp.example"
        },
        "subject": "Admin account",
        "received_at": "2027-01-04T09:01:00.000Z"
      },
      "state": {
        "approved": {
          "manager": "maria@corp.example",
          "reply": {
            "id": "r1@corp.example",
            "sender": {
              "address": "maria@corp.example"
            },
            "received_at": "2027-01-04T10:01:00.000Z",
            "subject": "Re: Close the Admin account",
            "verdict": "approves",
            "excerpt": "Approved"
          }
        }
      },
      "history": [
        {
          "recorded_at": "2027-01-05T08:00:00.000Z",
          "event": {
            "entered": "received"
          }
        },
        {
          "recorded_at": "2027-01-05T08:00:00.000Z",
          "event": {
            "entered": {
              "awaiting_approval": "maria@corp.example"
            }
          }
        },
        {
          "recorded_at": "2027-01-05T08:00:00.000Z",
          "event": {
            "entered": {
              "approved": {
                "manager": "maria@corp.example",
                "reply": {
                  "id": "r1@corp.example",
                  "sender": {
                    "address": "maria@corp.example"
                  },
                  "received_at": "2027-01-04T10:01:00.000Z",
                  "subject": "Re: Close the Admin account",
                  "verdict": "approves",
                  "excerpt": "Approved"
                }
              }
            }
          }
        }
      ]
    }
  }
}
