{
  "requests": {
    "1@corp.example": {
      "submission": {
        "id": "1@corp.example",
        "requester": {
          "address": "ann@corp.example"
        },
        "subject": "VPN account for Ann",
        "received_at": "2027-01-04T09:00:00.000Z"
      },
      "state": {
        "approved": {
          "manager": "maria@corp.example",
          "reply": {
            "id": "11@corp.example",
            "sender": {
              "address": "maria@corp.example"
            },
            "received_at": "2027-01-04T10:00:00.000Z",
            "subject": "Re: VPN account for Ann",
            "verdict": "approves",
            "excerpt": "Approved."
          }
        }
      },
      "history": [
        {
          "recorded_at": "2027-01-04T12:00:00.000Z",
          "event": {
            "entered": "received"
          }
        },
        {
          "recorded_at": "2027-01-04T12:00:00.000Z",
          "event": {
            "entered": {
              "awaiting_approval": "maria@corp.example"
            }
          }
        },
        {
          "recorded_at": "2027-01-04T12:00:00.000Z",
          "event": {
            "entered": {
              "approved": {
                "manager": "maria@corp.example",
                "reply": {
                  "id": "11@corp.example",
                  "sender": {
                    "address": "maria@corp.example"
                  },
                  "received_at": "2027-01-04T10:00:00.000Z",
                  "subject": "Re: VPN account for Ann",
                  "verdict": "approves",
                  "excerpt": "Approved."
                }
              }
            }
          }
        }
      ]
    },
    "2@corp.example": {
      "submission": {
        "id": "2@corp.example",
        "requester": {
          "address": "bob@corp.example"
        },
        "subject": "Wiki account for Bob",
        "received_at": "2027-01-04T09:10:00.000Z"
      },
      "state": {
        "approved": {
          "manager": "maria@corp.example",
          "reply": {
            "id": "12@corp.example",
            "sender": {
              "address": "maria@corp.example"
            },
            "received_at": "2027-01-04T10:10:00.000Z",
            "subject": "Re: Wiki account for Bob",
            "verdict": "approves",
            "excerpt": "Approved."
          }
        }
      },
      "history": [
        {
          "recorded_at": "2027-01-04T12:00:00.000Z",
          "event": {
            "entered": "received"
          }
        },
        {
          "recorded_at": "2027-01-04T12:00:00.000Z",
          "event": {
            "entered": {
              "awaiting_approval": "maria@corp.example"
            }
          }
        },
        {
          "recorded_at": "2027-01-04T12:00:00.000Z",
          "event": {
            "entered": {
              "approved": {
                "manager": "maria@corp.example",
                "reply": {
                  "id": "12@corp.example",
                  "sender": {
                    "address": "maria@corp.example"
                  },
                  "received_at": "2027-01-04T10:10:00.000Z",
                  "subject": "Re: Wiki account for Bob",
                  "verdict": "approves",
                  "excerpt": "Approved."
                }
              }
            }
          }
        },
        {
          "recorded_at": "2027-01-04T12:00:00.000Z",
          "event": {
            "ignored": [
              {
                "id": "13@corp.example",
                "sender": {
                  "address": "maria@corp.example"
                },
                "received_at": "2027-01-04T10:20:00.000Z",
                "subject": "Re: Wiki account for Bob",
                "verdict": "unclear",
                "excerpt": "Wait, hold off."
              },
              "already_decided"
            ]
          }
        }
      ]
    },
    "3@corp.example": {
      "submission": {
        "id": "3@corp.example",
        "requester": {
          "address": "cho@corp.example"
        },
        "subject": "CRM account for Cho",
        "received_at": "2027-01-04T09:20:00.000Z"
      },
      "state": {
        "awaiting_approval": "omar@corp.example"
      },
      "history": [
        {
          "recorded_at": "2027-01-04T12:00:00.000Z",
          "event": {
            "entered": "received"
          }
        },
        {
          "recorded_at": "2027-01-04T12:00:00.000Z",
          "event": {
            "entered": {
              "awaiting_approval": "omar@corp.example"
            }
          }
        }
      ]
    },
    "news@bank.example": {
      "submission": {
        "id": "news@bank.example",
        "requester": {
          "address": "offers@bank.example"
        },
        "subject": "Your account statement",
        "received_at": "2027-01-04T09:30:00.000Z"
      },
      "state": "received",
      "history": [
        {
          "recorded_at": "2027-01-04T12:00:00.000Z",
          "event": {
            "entered": "received"
          }
        }
      ]
    },
    "5@corp.example": {
      "submission": {
        "id": "5@corp.example",
        "requester": {
          "address": "bob@corp.example"
        },
        "subject": "Mail account for Bob",
        "received_at": "2027-01-04T09:40:00.000Z"
      },
      "state": {
        "awaiting_approval": "maria@corp.example"
      },
      "history": [
        {
          "recorded_at": "2027-01-04T12:00:00.000Z",
          "event": {
            "entered": "received"
          }
        },
        {
          "recorded_at": "2027-01-04T12:00:00.000Z",
          "event": {
            "entered": {
              "awaiting_approval": "maria@corp.example"
            }
          }
        }
      ]
    },
    "6@corp.example": {
      "submission": {
        "id": "6@corp.example",
        "requester": {
          "address": "cho@corp.example"
        },
        "subject": "Payroll account for Cho",
        "received_at": "2027-01-04T09:50:00.000Z"
      },
      "state": {
        "approved": {
          "manager": "omar@corp.example",
          "reply": {
            "id": "15@corp.example",
            "sender": {
              "address": "omar@corp.example"
            },
            "received_at": "2027-01-04T10:30:00.000Z",
            "subject": "Re: Payroll account for Cho",
            "verdict": "approves",
            "excerpt": "Approved."
          }
        }
      },
      "history": [
        {
          "recorded_at": "2027-01-04T12:00:00.000Z",
          "event": {
            "entered": "received"
          }
        },
        {
          "recorded_at": "2027-01-04T12:00:00.000Z",
          "event": {
            "entered": {
              "awaiting_approval": "omar@corp.example"
            }
          }
        },
        {
          "recorded_at": "2027-01-04T12:00:00.000Z",
          "event": {
            "ignored": [
              {
                "id": "14@corp.example",
                "sender": {
                  "address": "omar@corp.example"
                },
                "received_at": "2027-01-04T10:05:00.000Z",
                "subject": "Re: Payroll account for Cho",
                "verdict": "unclear",
                "excerpt": "Why?"
              },
              "unclear"
            ]
          }
        },
        {
          "recorded_at": "2027-01-04T12:00:00.000Z",
          "event": {
            "entered": {
              "approved": {
                "manager": "omar@corp.example",
                "reply": {
                  "id": "15@corp.example",
                  "sender": {
                    "address": "omar@corp.example"
                  },
                  "received_at": "2027-01-04T10:30:00.000Z",
                  "subject": "Re: Payroll account for Cho",
                  "verdict": "approves",
                  "excerpt": "Approved."
                }
              }
            }
          }
        },
        {
          "recorded_at": "2027-01-04T12:00:00.000Z",
          "event": {
            "ignored": [
              {
                "id": "16@corp.example",
                "sender": {
                  "address": "cho@corp.example"
                },
                "received_at": "2027-01-04T10:40:00.000Z",
                "subject": "Re: Payroll account for Cho",
                "verdict": "unclear",
                "excerpt": "Thank you."
              },
              "already_decided"
            ]
          }
        }
      ]
    }
  }
}
