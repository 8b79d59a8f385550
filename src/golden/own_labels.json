{
  "requests": {
    "1@corp.example": {
      "submission": {
        "id": "1@corp.example",
        "requester": {
          "address": "ann+vpn@corp.example"
        },
        "subject": "VPN account",
        "received_at": "2027-01-04T09:01:00.000Z"
      },
      "state": {
        "approved": {
          "manager": "ann@corp.example",
          "reply": {
            "id": "11@corp.example",
            "sender": {
              "address": "ann@corp.example"
            },
            "received_at": "2027-01-04T10:01:00.000Z",
            "subject": "Re: VPN account",
            "verdict": "approves",
            "excerpt": "Approved."
          }
        }
      },
      "history": [
        {
          "recorded_at": "2027-01-04T12:00:00.000Z",
          "event": {
            "entered": "received"
          }
        },
        {
          "recorded_at": "2027-01-04T12:00:00.000Z",
          "event": {
            "entered": {
              "awaiting_approval": "ann@corp.example"
            }
          }
        },
        {
          "recorded_at": "2027-01-04T12:00:00.000Z",
          "event": {
            "entered": {
              "approved": {
                "manager": "ann@corp.example",
                "reply": {
                  "id": "11@corp.example",
                  "sender": {
                    "address": "ann@corp.example"
                  },
                  "received_at": "2027-01-04T10:01:00.000Z",
                  "subject": "Re: VPN account",
                  "verdict": "approves",
                  "excerpt": "Approved."
                }
              }
            }
          }
        },
        {
          "recorded_at": "2027-01-04T13:00:00.000Z",
          "event": {
            "finished": {
              "kind": "set_up",
              "operator": "ann@corp.example"
            }
          }
        }
      ]
    },
    "2@corp.example": {
      "submission": {
        "id": "2@corp.example",
        "requester": {
          "address": "ann@corp.example"
        },
        "subject": "Wiki account",
        "received_at": "2027-01-04T09:02:00.000Z"
      },
      "state": {
        "awaiting_approval": "ann+boss@corp.example"
      },
      "history": [
        {
          "recorded_at": "2027-01-04T12:00:00.000Z",
          "event": {
            "entered": "received"
          }
        },
        {
          "recorded_at": "2027-01-04T12:00:00.000Z",
          "event": {
            "entered": {
              "awaiting_approval": "ann+boss@corp.example"
            }
          }
        },
        {
          "recorded_at": "2027-01-04T13:00:00.000Z",
          "event": {
            "finished": {
              "kind": "dismissed",
              "operator": "ann+it@corp.example",
              "note": "mine"
            }
          }
        }
      ]
    }
  }
}
