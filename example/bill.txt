1. This Act may be cited as the Public Records Act.
2. The Minister shall answer a request within thirty days, and shall publish the answer.
3. This Act expires on 31 December 2030.
