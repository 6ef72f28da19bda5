pub fn debt_of(owed: Cowries) -> Debt { Debt { owed } }
