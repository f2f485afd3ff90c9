operation place_order
  request.billing.postcode
  request.shipping.postcode
    The maximum length was 10, and is now 8.
    Old clients may send text longer than 8 characters, which the service will refuse.

operation get_order
  response.status
    The case refunded was added.
    Old clients may receive this case, which they don't expect.
  response.lines[].quantity
    The maximum was 100, and is now 500.
    Old clients may receive a number above 100, which they don't expect.

Breaking changes in 2 of 3 operations.
