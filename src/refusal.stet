// The failure for anything that the program won't do. Its message is worded for the café's staff.
pub data Refusal { message: Text }
