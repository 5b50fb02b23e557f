# East changes to the new treatment in period 2, and West in period 3.
group East Usual 1 20
group East New   2 10
group East New   3 20
group West Usual 1 20
group West Usual 2 20
group West New   3 20

target 0.4 New - Usual

# In each period, a site can only give the treatment that the schedule has for it.
forbid East New   1
forbid East Usual 2
forbid East Usual 3
forbid West New   1
forbid West New   2
forbid West Usual 3
