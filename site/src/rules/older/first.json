{
  "diary": {
    "grounds": {
      "marae": {
        "name": "Ours",
        "spaces": [
          {"id":2,"venue":0,"name":"Hall","seats":100,"beds":50,"open_air":0,"has_kitchen":true},
          {"id":3,"venue":0,"name":"Classroom","seats":20,"beds":0,"open_air":0,"has_kitchen":false},
          {"id":4,"venue":1,"name":"Their hall","seats":60,"beds":30,"open_air":0,"has_kitchen":false}
        ],
        "neighbours": [{"id":1,"name":"Next door","contact":"Pita","phone":"2","closed":[]}],
        "tikanga": {
          "may_share":["hui","learning"],
          "may_go_to_neighbour":["hui","stay","learning","celebration","sport"],
          "may_change_date":["hui","stay","learning","unveiling","celebration","sport"],
          "furthest_move":8,"keeps_weekday":true,"preparation":4,"clearing":2
        }
      },
      "tangihanga": [
        {"id":5,"name":"Koro","span":{"first":44,"last":55},"spaces":[2],"preparation":4,"clearing":0}
      ],
      "next_id":6
    },
    "bookings": [
      {
        "id":1,"party":1,
        "gathering":{"title":"hui","needs":{"kind":"hui","guests":15,"room":"seats","kitchen":false},"contact":"Mere","phone":"1","travel_days":0,"travel_from":"","note":""},
        "spot":{"venue":0,"spaces":[2],"span":{"first":48,"last":51}},"standing":"on",
        "held":{"venue":1,"spaces":[4],"span":{"first":48,"last":51}},
        "linked_at":48,"beside":[],"declined":[]
      },
      {
        "id":2,"party":2,
        "gathering":{"title":"hui","needs":{"kind":"hui","guests":15,"room":"seats","kitchen":false},"contact":"Mere","phone":"1","travel_days":0,"travel_from":"","note":""},
        "spot":{"venue":0,"spaces":[3],"span":{"first":48,"last":51}},"standing":"on",
        "first_spot":{"venue":0,"spaces":[3],"span":{"first":48,"last":51}},
        "linked_at":48,"beside":[5],"declined":[]
      }
    ],
    "next_id":3
  },
  "told": {"families":[],"neighbours":[]},
  "made_calls": [],
  "is_example": false
}
