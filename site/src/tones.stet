// The colors that mean something. style.css has a class for each, such as `tone-danger`.
pub type Tone = neutral | primary | success | warning | danger
