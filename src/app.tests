// Returns the program as it would be once the user had laid this table.
pub fn at_own_table(take dinner: Dinner) -> App { App { hint_source: :own_table, dinner } }
