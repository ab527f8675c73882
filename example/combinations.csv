kinds
contract + promotion
quantity + promotion
