// The wording that a new trip starts with, and a made-up school for a first visit.
import ./job { Job }
import ./school { Class, Trip }

const front = """
  # \{trip}
  Dear family of \{child},
  \{first name} is invited on our trip on \{date}. We'll be back by home time. Please send a packed lunch and a coat.
  Cost: \{cost}
  Please fill in the back, and return this slip to school by \{return by}.
  """

const back = """
  # Reply: \{trip}
  [ ] Yes, \{child} may go.
  [ ] No, \{first name} will stay at school.
  Medical needs ___
  Emergency phone ___
  Signed ___ Date ___
  """

pub fn new_trip(id: Int) -> Trip { Trip { id, front, back } }

pub fn sample_job() -> Job {
  Job {
    classes: [
      sample_class(1, "3 Oak", "Mr Bell", [
        "Zoe Fraser", "Nico Rossi", "Omar Shah #choir", "Leo Fischer", "Rowan Jones", "Sana Singh",
        "Nadia Quigley", "Mei Moreau #choir", "Yara Nguyen", "Sofia Usman", "Xavier Okafor",
        "Kai Evans", "Bilal Rahman #choir", "Tariq Ito", "Felix Taylor", "Vera Wong",
      ]),
      sample_class(2, "3 Maple", "Ms Iqbal", [
        "Ada Silva", "Edie Yilmaz", "Rafa Tanaka #choir", "Bea Adeyemi", "Emeka Abbott",
        "Imogen Lam", "Luca Santos", "Olive Young #choir", "Elif Dawson", "Rosa Levy", "Quinn Chen",
        "Keira Haddad", "Zain Gill #choir", "Ivan Jensen",
      ]),
      sample_class(3, "4 Willow", "Mrs Dunn", [
        "Milo Clarke", "Cora Farouk", "Theo Baker #choir", "Yusuf Castillo", "Kofi Nair",
        "Farah Petrov", "Gus Mensah", "Tess Hart #choir", "Seth Murphy", "Arlo Kelly",
        "Hana Ibrahim", "Inés Diallo", "Juno Vargas #choir", "Finn Khan", "Isaac Patel",
        "Lila Walsh", "Pablo Reid",
      ]),
      sample_class(4, "4 Birch", "Mr Sato", [
        "Orla Kaur", "Hugo Banerjee", "Caleb Doyle #choir", "Wren Osei", "Jae Costa", "Pia Hughes",
        "Greta Park", "Amir Kowalski #choir", "Chloe O'Neill", "Dara Malik", "Esme Lopez",
        "Lena García", "Maya Novak #choir", "Uma Kim", "Dev Ahmed",
      ]),
    ],
    trips: sample_trips(),
    next_id: 8,
  }
}

fn sample_class(id: Int, name: Str, teacher: Str, children: [Str]) -> Class {
  Class { id, name, teacher, list: children.join("\n") }
}

fn sample_trips() -> List<Trip> {
  [
    Trip {
      ..new_trip(5),
      title: "Science Museum",
      date: "Friday 12 March",
      cost: "£6",
      deadline: "5 March",
      class_ids: [1, 2, 3, 4],
    },
    Trip {
      ..new_trip(6),
      title: "River Walk",
      date: "Tuesday 23 March",
      cost: "free",
      deadline: "16 March",
      class_ids: [3, 4],
    },
    Trip {
      ..new_trip(7),
      title: "Choir Festival",
      date: "Monday 19 April",
      cost: "£3",
      deadline: "26 March",
      class_ids: [1, 2, 3, 4],
      audience: :only_group,
      group: "choir",
    },
  ]
}
