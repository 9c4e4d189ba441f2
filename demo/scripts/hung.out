# Payment asks for a charge of 50 cents, and the reader never answers. Metering has to wait.
payment resize 64                    ok
payment lend reader 0 32             ok, and a record of 536 bytes is carved
payment subscribe reader 7           ok
payment request reader 50            ok
reader start                         serves payment
metering resize 64                   ok
metering lend reader 0 32            ok, and a record of 536 bytes is carved
metering request reader 20           ok
reader start                         still busy

# The host resets the reader and abandons its job, so metering is served.
reader reset                         ABANDONED: the job was for payment
reader finish                        it has no job
reader start                         serves metering
reader finish                        charged 20 cents; metering isn't subscribed

# Payment is told, and can then ask again.
payment request reader 50            REFUSED: the app's last request to that service isn't over
payment collect                      handler 7 is told that the reader's job was abandoned
payment request reader 50            ok
reader start                         serves payment
reader finish                        charged 50 cents; a callback is queued for payment
