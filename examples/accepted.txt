# The warehouse needs shorter postcodes.
type Address.postcode (request): The maximum length was 10, and is now 8.
# Every client of get_order already handles refunds.
only in get_order: type Status (response): The case refunded was added.
