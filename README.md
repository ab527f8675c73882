# Customer Price Books

Writes each wholesale customer's own price book, merging contracts, promotions and quantity
discounts into one ladder per product. SPEC.md describes it, and NOTES.md has its rules.
