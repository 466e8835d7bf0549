{
  "stet_version":2,
  "diary":{
    "grounds":{
      "marae":{
        "name":"Ours",
        "spaces":[
          {"id":2,"venue":0,"name":"Hall","seats":100,"beds":50,"open_air":0,"has_kitchen":true},
          {"id":3,"venue":0,"name":"Classroom","seats":20,"beds":0,"open_air":0,"has_kitchen":false},
          {"id":4,"venue":1,"name":"Their hall","seats":60,"beds":30,"open_air":0,"has_kitchen":false}
        ],
        "neighbours":[{"id":1,"name":"Next door","contact":"Pita","phone":"2","closed":[]}],
        "tikanga":{
          "may_share":["hui","learning"],"may_go_to_neighbour":["hui","stay","learning","celebration","sport"],
          "may_change_date":["hui","stay","learning","unveiling","celebration","sport"],"furthest_move":8,
          "keeps_weekday":true,"preparation":4,"clearing":2
        }
      },
      "tangihanga":[{"id":5,"name":"Koro","span":{"first":44,"last":55},"spaces":[2],"preparation":4,"clearing":0}],
      "next_id":6
    },
    "bookings":[
      {
        "id":1,"party":1,
        "gathering":{
          "title":"Moved","needs":{"kind":"hui","guests":15,"room":"seats","kitchen":false},"contact":"Mere","phone":"1",
          "travel_days":0,"travel_from":"","note":""
        },
        "spot":{"venue":1,"spaces":[4],"span":{"first":44,"last":47}},"standing":"on","offered_funerals":[],
        "linked_at":44,"first_spot":{"venue":0,"spaces":[2],"span":{"first":44,"last":47}},
        "first_needs":{"kind":"hui","guests":15,"room":"seats","kitchen":false},"beside":[],"beside_funerals":[],
        "was_barred":false,"declined":[],"was_offered":false,"needs_date":false,"went_ahead":false
      },
      {
        "id":2,"party":2,
        "gathering":{
          "title":"Warned","needs":{"kind":"hui","guests":15,"room":"seats","kitchen":false},"contact":"Hana",
          "phone":"1","travel_days":0,"travel_from":"","note":""
        },
        "spot":{"venue":0,"spaces":[2],"span":{"first":48,"last":51}},"standing":"on",
        "held":{"venue":0,"spaces":[2],"span":{"first":76,"last":79}},"offered_funerals":[],"linked_at":48,"beside":[],
        "beside_funerals":[],"was_barred":false,"declined":[],"was_offered":true,"needs_date":false,"went_ahead":false
      },
      {
        "id":3,"party":3,
        "gathering":{
          "title":"Unwarned","needs":{"kind":"hui","guests":15,"room":"seats","kitchen":false},"contact":"Rewi",
          "phone":"1","travel_days":0,"travel_from":"","note":""
        },
        "spot":{"venue":0,"spaces":[2],"span":{"first":52,"last":55}},"standing":"on",
        "held":{"venue":0,"spaces":[2],"span":{"first":80,"last":83}},"offered_funerals":[],"linked_at":52,"beside":[],
        "beside_funerals":[],"was_barred":false,"declined":[],"was_offered":true,"needs_date":false,"went_ahead":false
      },
      {
        "id":4,"party":4,
        "gathering":{
          "title":"Offered","needs":{"kind":"hui","guests":15,"room":"seats","kitchen":false},"contact":"Tui",
          "phone":"1","travel_days":0,"travel_from":"","note":""
        },
        "spot":{"venue":0,"spaces":[2],"span":{"first":40,"last":43}},"standing":"on",
        "held":{"venue":1,"spaces":[4],"span":{"first":40,"last":43}},"offered_funerals":[],"linked_at":40,"beside":[],
        "beside_funerals":[],"was_barred":false,"declined":[],"was_offered":true,"needs_date":false,"went_ahead":false
      }
    ],
    "next_id":5
  },
  "told":{
    "families":[
      [2,{"offered":[{"venue":0,"spaces":[2],"span":{"first":76,"last":79}},false]}],
      [1,{"going_ahead":{"venue":1,"spaces":[4],"span":{"first":44,"last":47}}}],
      [4,{"offered":[{"venue":1,"spaces":[4],"span":{"first":40,"last":43}},false]}],
      [3,{"offered":[{"venue":0,"spaces":[2],"span":{"first":80,"last":83}},false]}]
    ],
    "funerals":[[2,[]],[1,[]],[4,[]],[3,[]]],"new_contacts":[],
    "neighbours":[
      {"booking":1,"title":"Moved","guests":15,"spot":{"venue":1,"spaces":[4],"span":{"first":44,"last":47}},"is_firm":true},
      {"booking":4,"title":"Offered","guests":15,"spot":{"venue":1,"spaces":[4],"span":{"first":40,"last":43}},"is_firm":false}
    ]
  },
  "made_calls":[
    {"who":"Rewi","said":[],"day":9},
    {"who":"Hana","said":[],"day":9},
    {"who":"Tui","said":[],"day":9},
    {"who":"Pita at Next door","said":[],"day":9},
    {
      "who":"Hana",
      "said":[
        "Warned: Hall is set aside for the tangihanga for Koro. It can't go ahead as booked for Tue 13 Jan, all day and night. Ask the guests not to set out until we've found another way."
      ],
      "day":9
    }
  ],
  "is_example":false
}
