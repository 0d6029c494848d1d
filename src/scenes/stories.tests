// Hotels in which something has already happened, with their figures worked out by hand.
import server/scenarios { wait }
import ../stays { StayDetails }
import ./days { in_march }
import ./lists { importing, line }
import ./team { Team, closing_call, team_on }

// Plays the first week of March up to Sunday. These are its tips, worked out by hand:
//
//   Room  Stay    Cleaned by              Tip              Ana    Bo     Cy
//   101   1 to 5  Ana, Ana, Bo, Cy (×2)   20.00 to Cy      8.00   4.00   8.00
//   101   5 to 7  Ana, Bo (×2)            10.00 to Bo      3.33   6.67
//   102   2 to 4  Cy, Cy (×2)              6.00 to Sam                   6.00
//
// So Ana receives 11.33 and Bo 0.67, while Cy and Sam each hand in 6.00. Ana also cleaned 102
// before its guest came.
pub fn first_week() -> Team {
  team = team_on(7)
  Team { sam, ana, bo, cy } = team
  sam.enters_stay("101", 1, 5)
  sam.enters_stay("101", 5, 7)
  sam.enters_stay("102", 2, 4)
  ana.cleans("101", [2, 3, 6])
  ana.cleans("102", [2])
  bo.cleans("101", [4, 7])
  cy.cleans("101", [5])
  cy.cleans("102", [3, 4])
  cy.finds(20.00, "101", 5)
  bo.finds(10.00, "101", 7)
  sam.finds(6.00, "102", 4)
  team
}

// Plays the first week, and closes it on the Monday after.
pub fn closed_week() -> Team {
  team = first_week()
  wait(24h)
  team.sam.client.send(closing_call(team.sam, 1))
  team
}

// Ana does room 101 on the 2nd. Bo does its checkout on the 4th, and finds 30.00. Sam closes the
// week on the 8th, so Ana is to receive 10.00, and Bo is to hand in 10.00.
pub fn closed_with_one_tip() -> Team {
  team = team_on(2)
  team.sam.enters_stay("101", 1, 4)
  team.ana.cleans("101", [2])
  wait(48h)
  team.bo.cleans("101", [4])
  team.bo.finds(30.00, "101", 4)
  wait(24h * 4)
  team.sam.client.send(closing_call(team.sam, 1))
  team
}

// Rooms 101 to 103 each have a stay from the 1st to the 5th. On the 5th, Bo does all three
// checkouts, and finds 90.00 in room 101.
pub fn three_checkouts() -> Team {
  team = team_on(5)
  for room in ["101", "102", "103"] {
    team.sam.enters_stay(room, 1, 5)
    team.bo.cleans(room, [5])
  }

  team.bo.finds(90.00, "101", 5)
  team
}

// ## For imports

// The desk has one guest in room 101 from the 1st to the 6th, but Sam has entered two. So Bo has
// all of the 30.00 that he found.
pub fn extended_stay() -> Team {
  team = team_on(6)
  for (room, arrival, departure) in [("101", 1, 4), ("101", 4, 6), ("102", 1, 3)] {
    team.sam.enters_stay(room, arrival, departure)
  }

  team.ana.cleans("101", [2, 3, 4])
  team.bo.cleans("101", [5, 6])
  team.bo.finds(30.00, "101", 6)
  team
}

// Ana has 4.80 of the tip that she found in room 101, and Bo 7.20.
pub fn tipped_mid_stay() -> Team {
  team = team_on(5)
  team.sam.enters_stay("101", 1, 5)
  team.ana.cleans("101", [2, 3])
  team.ana.finds(12.00, "101", 3)
  team.bo.cleans("101", [4, 5])
  team
}

pub fn first_four() -> List<StayDetails> {
  [in_march("101", 1, 4), in_march("101", 4, 6), in_march("102", 1, 3), in_march("103", 1, 3)]
}

pub fn mistaken_list() -> List<Text> {
  [line("101", 1, 6), line("102", 1, 3, status: "cancelled"), line("103", 1, 3), line("104", 2, 5)]
}

// Bo had all of the 30.00 that he found in room 101, until Sam's import gave Ana half.
pub fn mistaken_import() -> Team {
  team = extended_stay()
  team.sam.enters_stay("103", 1, 3)
  team.sam.client.send(importing(team.sam, mistaken_list()))
  team
}

// Cy's 9.00 waited for a stay, until Sam's import gave Ana 3.00 and Cy 6.00 of it.
pub fn imported_under_a_tip() -> Team {
  team = team_on(3)
  team.ana.cleans("102", [2])
  team.cy.cleans("102", [3])
  team.cy.finds(9.00, "102", 3)
  team.sam.client.send(importing(team.sam, [line("102", 1, 3)]))
  team
}
