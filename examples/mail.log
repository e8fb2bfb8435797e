2027-01-04T07:58:10+01:00 90E1D delivered to=ann@home.example via=mailbox
2027-01-04T07:58:10+01:00 90E1D removed
2027-01-04T09:14:02+01:00 4F2A1 received from=may@aunt.example to=ann@home.example,grandpa@oldisp.example subject="Photos from the lake"
2027-01-04T09:14:03+01:00 51C07 received from=school@town.example to=bob@home.example subject="Term dates"
2027-01-04T09:14:04+01:00 4F2A1 filtered to=ann@home.example,grandpa@oldisp.example as=7B3C9 reply="clean, score 0.4"
2027-01-04T09:14:04+01:00 4F2A1 removed
2027-01-04T09:14:05+01:00 51C07 filtered to=bob@home.example as=8A110 reply="clean, score 1.1"
2027-01-04T09:14:05+01:00 7B3C9 delivered to=ann@home.example via=mailbox
2027-01-04T09:14:05+01:00 51C07 removed
2027-01-04T09:14:06+01:00 8A110 delivered to=bob@home.example via=mailbox
2027-01-04T09:14:06+01:00 8A110 removed
2027-01-04T09:14:35+01:00 7B3C9 deferred to=grandpa@oldisp.example via=mx.oldisp.example reply="connection timed out"
2027-01-04T09:31:12+01:00 4F2A1 received from=prizes@winner.example to=ann@home.example subject="You have WON"
2027-01-04T09:31:14+01:00 4F2A1 blocked to=ann@home.example reply="spam, score 14.2"
2027-01-04T09:31:14+01:00 4F2A1 removed
2027-01-04T09:44:40+01:00 7B3C9 deferred to=grandpa@oldisp.example via=mx.oldisp.example reply="451 4.7.1 greylisted, try again later"
2027-01-04T10:49:41+01:00 7B3C9 failed to=grandpa@oldisp.example via=mx.oldisp.example reply="552 5.2.2 mailbox is full"
2027-01-04T10:49:41+01:00 7B3C9 bounce as=9D0E2 to=may@aunt.example
2027-01-04T10:49:41+01:00 7B3C9 removed
2027-01-04T10:49:43+01:00 9D0E2 delivered to=may@aunt.example via=mx.aunt.example reply="250 2.0.0 accepted"
2027-01-04T10:49:43+01:00 9D0E2 removed
2027-01-05T08:02:19+01:00 C44B8 received from=ann@home.example to=may@aunt.example subject="Re: Photos from the lake"
2027-01-05T08:02:21+01:00 C44B8 deferred to=may@aunt.example via=mx.aunt.example reply="421 4.3.2 too busy"
2027-01-05T08:17:25+01:00 C44B8 delivered to=may@aunt.example via=mx.aunt.example reply="250 2.0.0 accepted"
2027-01-05T08:17:25+01:00 C44B8 removed
2027-01-05T18:40:00+01:00 mail server reloaded its settings
2027-01-05T21:05:51+01:00 D9F30 received from=bob@home.example to=may@aunt.example,leo@cousin.example subject="Dinner on Sunday?"
2027-01-05T21:05:53+01:00 D9F30 delivered to=may@aunt.example via=mx.aunt.example reply="250 2.0.0 accepted"
2027-01-05T21:06:21+01:00 D9F30 deferred to=leo@cousin.example via=mx.cousin.example reply="connection refused"
