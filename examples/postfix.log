2027-01-04T09:14:02.104211+01:00 mail postfix/smtpd[812]: connect from mx.aunt.example[192.0.2.7]
2027-01-04T09:14:02.310876+01:00 mail postfix/smtpd[812]: 4F2A1: client=mx.aunt.example[192.0.2.7]
2027-01-04T09:14:02.402117+01:00 mail postfix/cleanup[815]: 4F2A1: message-id=<lake@aunt.example>
2027-01-04T09:14:02.455902+01:00 mail postfix/qmgr[700]: 4F2A1: from=<may@aunt.example>, size=2301, nrcpt=2 (queue active)
2027-01-04T09:14:04.020345+01:00 mail postfix/amavis/smtpd[820]: 7B3C9: client=localhost[127.0.0.1]
2027-01-04T09:14:04.031190+01:00 mail postfix/cleanup[815]: 7B3C9: message-id=<lake@aunt.example>
2027-01-04T09:14:04.060033+01:00 mail postfix/qmgr[700]: 7B3C9: from=<may@aunt.example>, size=2801, nrcpt=2 (queue active)
2027-01-04T09:14:04.071408+01:00 mail amavis[900]: (00900-01) Passed CLEAN, Queue-ID: 4F2A1, queued_as: 7B3C9
2027-01-04T09:14:04.080112+01:00 mail postfix/smtp[817]: 4F2A1: to=<ann@home.example>, relay=127.0.0.1[127.0.0.1]:10024, delay=1.8, delays=0.2/0/0/1.6, dsn=2.0.0, status=sent (250 2.0.0 from MTA(smtp:[127.0.0.1]:10025): 250 2.0.0 Ok: queued as 7B3C9)
2027-01-04T09:14:04.080540+01:00 mail postfix/smtp[817]: 4F2A1: to=<grandpa@oldisp.example>, relay=127.0.0.1[127.0.0.1]:10024, delay=1.8, delays=0.2/0/0/1.6, dsn=2.0.0, status=sent (250 2.0.0 from MTA(smtp:[127.0.0.1]:10025): 250 2.0.0 Ok: queued as 7B3C9)
2027-01-04T09:14:04.081377+01:00 mail postfix/qmgr[700]: 4F2A1: removed
2027-01-04T09:14:04.120964+01:00 mail postfix/local[822]: 7B3C9: to=<ann@home.example>, relay=local, delay=0.1, delays=0.04/0/0/0.06, dsn=2.0.0, status=sent (delivered to mailbox)
2027-01-04T09:14:35.002871+01:00 mail postfix/smtp[823]: 7B3C9: to=<grandpa@oldisp.example>, relay=none, delay=31, delays=0.04/0/31/0, dsn=4.4.1, status=deferred (connect to mx.oldisp.example[198.51.100.4]:25: Connection timed out)
2027-01-04T09:20:11.530019+01:00 mail postfix/anvil[813]: statistics: max cache size 1 at Jan  4 09:14:02
2027-01-04T09:31:50.774302+01:00 mail dovecot: imap-login: Login: user=<ann>, method=PLAIN
2027-01-04T09:44:39.900456+01:00 mail postfix/qmgr[700]: 7B3C9: from=<may@aunt.example>, size=2801, nrcpt=2 (queue active)
2027-01-04T09:44:41.210983+01:00 mail postfix/smtp[840]: 7B3C9: to=<grandpa@oldisp.example>, relay=mx.oldisp.example[198.51.100.4]:25, delay=1837, delays=1836/0/0.6/0.7, dsn=5.2.2, status=bounced (host mx.oldisp.example[198.51.100.4] said: 552 5.2.2 mailbox is full (in reply to RCPT TO command))
2027-01-04T09:44:41.240118+01:00 mail postfix/cleanup[842]: 9D0E2: message-id=<9D0E2@home.example>
2027-01-04T09:44:41.251730+01:00 mail postfix/qmgr[700]: 9D0E2: from=<>, size=4710, nrcpt=1 (queue active)
2027-01-04T09:44:41.252064+01:00 mail postfix/bounce[841]: 7B3C9: sender non-delivery notification: 9D0E2
2027-01-04T09:44:41.253391+01:00 mail postfix/qmgr[700]: 7B3C9: removed
2027-01-04T09:44:43.018275+01:00 mail postfix/smtp[840]: 9D0E2: to=<may@aunt.example>, relay=mx.aunt.example[192.0.2.7]:25, delay=1.8, delays=0/0/0.9/0.9, dsn=2.0.0, status=sent (250 2.0.0 Ok: queued as 51C07)
2027-01-04T09:44:43.019502+01:00 mail postfix/qmgr[700]: 9D0E2: removed
