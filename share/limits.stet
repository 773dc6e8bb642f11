// These keep a draw quick, and are well above what a club needs.
pub const max_players = 120
pub const max_courts = 24
pub const max_rounds = 60
