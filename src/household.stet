import ./units { Income, Weight }

// One household of the sample. Its weight is the number of real ones that it stands for.
pub data Household { income: Income, weight: Weight, adults: u8, children: u8 }
