combination,layers
Top only,High
Full panel,North+South@35+Bond+High@75
Lean panel,North+Bond+High@75
