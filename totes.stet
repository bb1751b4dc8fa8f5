// Assigns a grocery order's items to the totes on a shopper's cart.

pub module

import ./src/goods

pub type Amounts = goods.Amounts
pub type Kinds = goods.Kinds
pub type Item = goods.Item
