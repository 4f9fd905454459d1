combination,layers
Top only,High
Upper two,Middle+High
One policy,Wide
Full tower,Low+Middle+High
