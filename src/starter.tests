// The Welsh that comes with the server, for tests.

pub const tags_csv: Str = embed "../welsh/tags.csv"
pub const words_csv: Str = embed "../welsh/words.csv"
