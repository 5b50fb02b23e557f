group North Placebo spring 40
group North Low     spring 40

target 0.2 Low - Placebo

cap North * * 50  # North can take 50 patients on each treatment in each period.
